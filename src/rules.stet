// The terms that claims in several modules are stated in. None of this is built, and none of it may
// be shared with the code that it judges.
import ./evidence { Evidence }
import ./folders { Folder }
import ./login { Hold, Job, Login, lasts }
import ./processes { ProcessId }
import ./renewer { Running, Setup }
import ./tokens { Token, fingerprint }

// No spent token is forgotten, but for that of an attempt whose evidence says to try it again.
pub spec fn remembers(login: Login, found: Login) -> Bool {
  every mark in found.spent {
    login.spent.has(mark)
      or (found.renewal is :sent(attempt)
        and mark == fingerprint(attempt.token)
        and Evidence.verdict returned :retry)
  }
}

// Whether the pace counts from `latest`, going by the login that was found in the folder.
pub spec fn is_pace_from(latest: Moment?, found: Login) -> Bool {
  if found.renewal is :sent(attempt) {
    latest == attempt.started_at
      or (latest == found.renewed_at and Evidence.verdict returned :retry)
  } else {
    latest == found.renewed_at
  }
}

// The pace counts from the renewal that it did, or from one that has just begun.
pub spec fn keeps_pace(login: Login, found: Login) -> Bool {
  is_pace_from(login.latest_renewal(), found)
    or (last Login.spend(_, _, now, _) returned _ and login.latest_renewal() == now)
}

pub spec fn is_found_unsent() -> Bool {
  after Running.send(_, _, _) returned _ { Evidence.verdict returned :retry }
}

// What has to be true of a token before a script gets it.
pub spec fn may_hand_out(token: Token, job: Job) -> Bool {
  is_covered(token, job)
    and last folders.read_saved<Setup>(_, _) returned some(setup)
    and (setup.tokens_overlap or is_hold_saved(token, job))
}

// The token's recorded lifetime covers the job, as of the latest look at the clock.
pub spec fn is_covered(token: Token, job: Job) -> Bool {
  last Folder.now returned now
    and last Login.hold returned some(access)
    and access.token == token
    and lasts(access, job.length, now)
}

// The last thing that was saved has the job's hold on this token, for all of its declared time.
pub spec fn is_hold_saved(token: Token, job: Job) -> Bool {
  last Login.hold(_, job, start) returned _
    and Folder.now returned start
    and last Folder.save(_, saved) returned _
    and saved.access is some(access)
    and access.token == token
    and access.holds.has(Hold { until: start + job.length, process: job.process })
}

// In the last thing that was saved, the job has no hold but one that it has just been given.
pub spec fn is_earlier_hold_gone(job: Job) -> Bool {
  last Folder.save(_, saved) returned _
    and if saved.access is some(access) {
      every hold in access.holds {
        not is_own(hold, job.process)
          or (last Login.hold(_, job, start) returned _ and hold.until == start + job.length)
      }
    }
}

pub spec fn is_own(hold: Hold, asking: ProcessId?) -> Bool {
  hold.process is some(holder) and is_asking(holder, asking)
}

// The job's declared time has run out, or its process has ended or is asking again.
pub spec fn is_over(hold: Hold, asking: ProcessId?) -> Bool {
  has_run_out(hold) or (hold.process is some(process) and is_finished(process, asking))
}

pub spec fn has_run_out(hold: Hold) -> Bool {
  any Folder.now returned now { hold.until <= now }
}

pub spec fn is_finished(process: ProcessId, asking: ProcessId?) -> Bool {
  is_asking(process, asking) or ProcessId.liveness(process) returned :ended
}

// Or else its pid has passed to the process that's asking, so it has ended.
pub spec fn is_asking(process: ProcessId, asking: ProcessId?) -> Bool {
  process.pid == asking?.pid and process.init_start_time == asking?.init_start_time
}
