// The terms that claims in several modules are stated in. None of this is built, and none of it may
// be shared with the code that it judges. `found` is always the login as it was when the folder was
// opened.
import ./evidence { Evidence }
import ./folders { Folder }
import ./holds
import ./login { Hold, Job, Login, is_pace_over, lasts }
import ./pacing { Pace }
import ./problems { Problem }
import ./processes { ProcessId }
import ./renewer { Running, Setup }
import ./tokens { Token, fingerprint }

// --- Spent tokens and the pace ---

// No spent token is forgotten, but for that of an attempt whose evidence says to try it again.
pub spec fn remembers(login: Login, found: Login) -> Bool {
  every mark in found.spent {
    login.spent.has(mark)
      or (found.renewal is :sent(attempt)
        and mark == fingerprint(attempt.token)
        and Evidence.verdict returned :retry)
  }
}

// The pace counts from the renewal that it did, or from one that has just begun.
pub spec fn keeps_pace(login: Login, found: Login) -> Bool {
  is_pace_from(login.latest_renewal(), found)
    or (last Login.spend(_, _, now, _) returned _ and login.latest_renewal() == now)
}

// A token that the folder had as spent is only sent if its evidence says to try it again.
pub spec fn is_unspent(sent: Token, found: Login) -> Bool {
  not found.spent.has(fingerprint(sent)) or last Evidence.verdict returned :retry
}

// The renewal that has just been saved began a whole pace after the one that the folder had.
pub spec fn has_waited(pace: Pace?, found: Login) -> Bool {
  last Folder.save(_, saved) returned _
    and saved.renewal is :sent(attempt)
    and is_pace_from(saved.renewed_at, found)
    and is_pace_over(pace, saved.renewed_at, attempt.started_at)
}

// Once a token has been sent, it stays spent and the pace counts from its renewal, unless the
// evidence says that it wasn't sent after all.
pub spec fn records_renewal(saved: Login) -> Bool {
  (every Running.send(_, sent, _) returned _ {
    saved.spent.has(fingerprint(sent)) or is_found_unsent()
  })
    and if Running.send called and not is_found_unsent() {
      last Login.spend(_, _, now, _) returned _ and saved.latest_renewal() == now
    }
}

// Whether the pace counts from `latest`, going by the login that was found in the folder.
spec fn is_pace_from(latest: Moment?, found: Login) -> Bool {
  if found.renewal is :sent(attempt) {
    latest == attempt.started_at
      or (latest == found.renewed_at and Evidence.verdict returned :retry)
  } else {
    latest == found.renewed_at
  }
}

spec fn is_found_unsent() -> Bool {
  after Running.send(_, _, _) returned _ { Evidence.verdict returned :retry }
}

// --- Handing out a token ---

// What has to be true of a token before a job gets it, under the setup that was last read.
pub spec fn may_hand_out(token: Token, job: Job) -> Bool {
  last folders.read_saved<Setup>(_, _) returned some(setup) and may_serve(token, job, setup)
}

pub spec fn may_serve(token: Token, job: Job, setup: Setup) -> Bool {
  is_covered(token, job) and (setup.tokens_overlap or is_hold_saved(token, job))
}

// The token's recorded lifetime covers the job, as of the latest look at the clock.
pub spec fn is_covered(token: Token, job: Job) -> Bool {
  last Folder.now returned now
    and last Login.hold returned some(access)
    and access.token == token
    and lasts(access, job.length, now)
}

// The last thing that was saved has the job's hold on this token, for all of its declared time.
pub spec fn is_hold_saved(token: Token, job: Job) -> Bool {
  last Login.hold(_, job, start) returned _
    and Folder.now returned start
    and last Folder.save(_, saved) returned _
    and saved.access is some(access)
    and access.token == token
    and access.holds.has(Hold { until: start + job.length, process: job.process })
}

// --- Refusing a job ---

// Unless a renewal is overdue, a job is only refused if the token doesn't cover it.
pub spec fn may_refuse(job: Job, problem: Problem) -> Bool {
  problem is :renewal_overdue
    or (last Folder.now returned now
      and ((any Login.next_step(login, _, _, _, _) returned :refuse(_) {
        not login.serves(job, now)
      }) or any holds.hand_out(_, login, _) returned none { not login.serves(job, now) }))
}

// The reason that a job is given is a true one.
pub spec fn is_accurate(problem: Problem, job: Job) -> Bool {
  match problem {
    // A renewal only costs a sign-in on the latest verdict about it.
    :renewal_lost => last Evidence.verdict returned :lost
    :renewal_overdue => last Evidence.verdict returned :overdue
    :no_renewal_token => (any Login.next_step(login, _, _, _, _) returned _ {
      login.renewal is :missing
    }) or any holds.hand_out(_, login, _) returned none { login.renewal is :missing }

    // A job is only called too long if it's as long as a token's whole lifetime.
    :job_too_long => (any Login.next_step(login, _, _, _, _) returned _ {
      login.is_outlasted_by(job.length)
    }) or any holds.hand_out(_, login, _) returned none { login.is_outlasted_by(job.length) }
    :slow_renewal => can_try_again()

    // Trying again is no use if all that the reply lacked was a lifetime. Only a setup mends that.
    :no_access_token =>
      can_try_again() and last Evidence.verdict returned :adopt(tokens) and tokens.access is none
    else => true
  }
}

// The reply left a renewal token to try.
spec fn can_try_again() -> Bool {
  any holds.hand_out(_, login, _) returned none { login.renewal is :ready(_) }
}

// --- Holds ---

// No job still holds the token that was in the folder, or else a reply has already replaced that.
pub spec fn are_holds_over(found: Login, job: Job) -> Bool {
  if found.access is some(access) and Login.adopt never called {
    every hold in access.holds { is_over(hold, job.process) }
  }
}

// While that token is the current one, no hold on it is left out unless it's over.
pub spec fn keeps_holds(saved: Login, found: Login, job: Job) -> Bool {
  if found.access is some(access) and Login.adopt never called {
    every hold in access.holds { is_over(hold, job.process) or saved.keeps(hold) }
  }
}

pub spec fn adds_no_hold(login: Login, earlier: Login) -> Bool {
  if login.access is some(access) { access.holds.is_empty() or login.access == earlier.access }
}

pub spec fn has_hold(found: Login, job: Job) -> Bool {
  found.access is some(access) and any hold in access.holds { is_own(hold, job.process) }
}

// In the last thing that was saved, the job has no hold but one that it has just been given.
pub spec fn is_earlier_hold_gone(job: Job) -> Bool {
  last Folder.save(_, saved) returned _
    and if saved.access is some(access) {
      every hold in access.holds {
        not is_own(hold, job.process)
          or (last Login.hold(_, job, start) returned _ and hold.until == start + job.length)
      }
    }
}

pub spec fn is_own(hold: Hold, asking: ProcessId?) -> Bool {
  hold.process is some(holder) and is_asking(holder, asking)
}

// The job's declared time has run out, or its process has ended or is asking again.
spec fn is_over(hold: Hold, asking: ProcessId?) -> Bool {
  has_run_out(hold) or (hold.process is some(process) and is_finished(process, asking))
}

pub spec fn has_run_out(hold: Hold) -> Bool {
  any Folder.now returned now { hold.until <= now }
}

pub spec fn is_finished(process: ProcessId, asking: ProcessId?) -> Bool {
  is_asking(process, asking) or ProcessId.liveness(process) returned :ended
}

// Or else its pid has passed to the process that's asking, so it has ended.
pub spec fn is_asking(process: ProcessId, asking: ProcessId?) -> Bool {
  process.pid == asking?.pid and process.init_start_time == asking?.init_start_time
}
