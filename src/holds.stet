// Begins and ends the holds that keep a token from being renewed under a job.
import ./folders { Folder }
import ./login { Job, Login }
import ./processes { ProcessId }
import ./rules { has_run_out, is_asking, is_covered, is_finished, is_hold_saved, is_own }
import ./tokens { Token }

// Records the job's hold and returns the token, or returns none if that doesn't cover the job.
pub fn hand_out(edit folder: Folder, login: Login, job: Job) -> Token? {
  claim if succeeds and result is some(token) { is_covered(token, job) }
  claim if succeeds and result is some(token) and not old folder.setup.tokens_overlap {
    is_hold_saved(token, job)
  }

  claim if succeeds and not rules.has_hold(login, job) {
    Folder.save never called or rules.is_earlier_hold_gone(job)
  }

  claim before Folder.save(_, saved) {
    if login.access is some(access) {
      every hold in access.holds { has_run_out(hold) or saved.keeps(hold) }
    }
  }

  // There'll be no new hold to save. This comes before the look at the clock, as it takes time.
  if folder.setup.tokens_overlap { end_earlier_hold(edit folder, login, job) }
  var held = copy login
  access = try held.hold(job, folder.now())
  if not folder.setup.tokens_overlap {
    folder.save(held)

    // A slow disk may have used up the time that the token had to spare.
    if not access.covers(job.length, folder.now()) {
      folder.save(login)
      return none
    }
  }

  if login.renewal is not :ready(_) {
    Log.line("tokenshare: sign in again soon: this token can't be renewed")
  }

  access.token
}

// Saves the login if the disk still has a hold that the job gave up by asking again. Call
// `release_finished` first.
pub fn end_earlier_hold(edit folder: Folder, login: Login, job: Job) {
  if folder.stored_access is some(access) and access.is_held_by(job.process) { folder.save(login) }
}

// Ends the holds and the waits of the processes that are gone, in memory only. A job that asks
// again is done with its earlier token too, so it never waits for itself.
pub fn release_finished(edit login: Login, asking: ProcessId?) {
  claim before Login.release(_, finished) {
    every process in finished { is_finished(process, asking) }
  }

  claim if old login.access is some(was) {
    login.access is some(access) and every hold in was.holds {
      access.holds.has(hold) or (hold.process is some(process) and is_finished(process, asking))
    }
  }

  claim if login.access is some(access) {
    every hold in access.holds { not is_own(hold, asking) }
  }

  finished =
    login.watched().filter(process => process.has_pid_of(asking) or process.liveness() is :ended)
  prove every process in finished { is_finished(process, asking) }
  prove if login.access is some(access) {
    every hold in access.holds {
      if hold.process is some(process) and is_asking(process, asking) { finished.has(process) }
    }
  }

  spec earlier = login.access
  login.release(finished)
  prove if login.access is some(access) {
    earlier is some(was) and every hold in access.holds { was.holds.has(hold) }
  }

  prove if login.access is some(access) {
    every hold in access.holds {
      if hold.process is some(process) and is_asking(process, asking) { finished.has(process) }
    }
  }
}
