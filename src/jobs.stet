// What `get` and `run` share: taking turns at the folder until the job has its answer.
import clock
import tasks
import ./folders { Folder }
import ./login { Job }
import ./problems { Problem }
import ./rules { may_hand_out }
import ./sign_outs { Watch }
import ./tokens { Token }
import ./turns { take_turn }

const poll_interval = 200ms

// Returns a token that lasts for the job. `patience` limits the wait for other jobs and for
// the pace, but not for a renewal that this call begins.
pub fn obtain(path: Path, job: Job, patience: Duration) -> Token {
  claim if succeeds { may_hand_out(result, job) }

  // A job only has a turn if no sign-out was under way as it began, and none has come since.
  claim before Folder.open(_, _) { folders.glance returned _ }
  claim before take_turn(folder, _) {
    folders.glance.calls.size == 1
      and last folders.glance returned first
      and not first.is_signing_out
      and folder.login().sign_outs == first.sign_outs
  }

  var wait = Wait { start: Clock.monotonic(), patience }
  watch = Watch.start(path)
  loop {
    folder = watch.open_folder(path, wait.time_left()) else break
    match take_turn(take folder, job) {
      :served(token) => return token
      :waiting(pace_left) => wait.note_pace(pace_left)
    }

    if wait.time_left() == 0s { break }
    _ = tasks.sleep(poll_interval)
  }

  fail wait.why_it_ran_out()
}

// Both lengths count from `start`.
type Wait {
  start: MonotonicTime,
  patience: Duration,
  pace_ends: Duration = 0s,  // This is from the latest turn, since the wait may end without one.
}

fn Wait.time_left(self) -> Duration { max(@patience - clock.since(@start), 0s) }

fn Wait.note_pace(edit self, pace_left: Duration) { @pace_ends = clock.since(@start) + pace_left }

fn Wait.why_it_ran_out(self) -> Problem {
  pace_left = @pace_ends - clock.since(@start)
  if pace_left > 0s { :too_soon_to_renew(pace_left) } else { :busy }
}
