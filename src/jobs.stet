// What `get` and `run` share: taking turns at the folder until the job has its answer.
import clock
import tasks
import ./folders { Folder }
import ./login { Job }
import ./problems { Problem }
import ./rules { may_hand_out }
import ./tokens { Token }
import ./turns { take_turn }

const poll_interval = 200ms

// Returns a token that lasts for the job. `patience` limits the wait for other scripts and for
// the pace, but not for a renewal that this call begins.
pub fn obtain(path: Path, job: Job, patience: Duration) -> Token {
  claim if succeeds { may_hand_out(result, job) }

  // A job only has a turn if no sign-out was under way as it began, and none has come since.
  claim before Folder.open(_, _) { folders.glance returned _ }
  claim before take_turn(folder, _) {
    folders.glance.calls.size == 1
      and last folders.glance returned first
      and not first.is_signing_out
      and folder.login().sign_outs == first.sign_outs
  }

  start = Clock.monotonic()
  sign_outs = count_sign_outs(path)

  // How long after the start the pace ends. It's remembered, since the wait may run out at the
  // lock.
  var paced_for = 0s
  loop {
    time_left = max(patience - clock.since(start), 0s)
    folder = Folder.open(path, time_left) catch Problem.busy {
      folders.glance(path).check_sign_outs(sign_outs)
      break
    }

    folder.login().check_sign_outs(sign_outs)
    match take_turn(take folder, job) {
      :served(token) => return token
      :waiting(pace_left) => paced_for = clock.since(start) + pace_left
    }

    if clock.since(start) >= patience { break }
    _ = tasks.sleep(poll_interval)
  }

  pace_left = paced_for - clock.since(start)
  if pace_left > 0s { fail Problem.too_soon_to_renew(pace_left) }
  fail Problem.busy
}

// A job has to count them before its first turn, since it may wait for that through a sign-out.
fn count_sign_outs(path: Path) -> Size {
  login = folders.glance(path)
  if login.is_signing_out { fail Problem.no_renewal_token }
  login.sign_outs
}
