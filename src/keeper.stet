// What each command does with the folder.
import clock
import io
import tasks
import ./evidence { Evidence, Verdict }
import ./folders { Folder }
import ./login { Hold, Job, Login, Ruling, is_pace_over, lasts }
import ./pacing { TooSoon }
import ./problems { Problem }
import ./processes { ProcessId }
import ./recovery { settle }
import ./renewal { renew }
import ./renewer { Running, Setup }
import ./rules { is_pace_from }
import ./status { Status }
import ./timeline { Reading }
import ./tokens { Token, Tokens, fingerprint }

const poll_interval = 200ms

// `modified` is the date of the file that the reply came from, if it came from one.
pub fn sign_in(path: Path, tokens: Tokens, started: Reading, modified: Moment?) {
  claim before Login.sign_in(_, given, _) {
    last folders.read_saved<Setup>(_, _) returned some(setup)
      and given == tokens.assuming(setup.lifetime)
  }

  // The lifetime counts from when the command started, however long that has waited since, or from
  // the file's date if that's earlier.
  claim before Login.sign_in(_, _, issued_at) {
    last Folder.now returned now
      and last Reading.age(started) returned waited
      and issued_at <= now
      and if modified is some(date) and date < started.date {
        issued_at == now - waited - (started.date - date)
      } else {
        issued_at == now - waited
      }
  }

  claim if succeeds {
    last Folder.save(_, saved) returned _
      and any Login.sign_in(signed_in, _, _) returned _ { identical(saved, signed_in) }
  }

  var folder = Folder.open(path)
  var login = folder.login()
  _ = settle(edit folder, edit login)

  // The folder's time may be ahead of the date, so the file's date only tells us an age.
  age_at_start = if modified is some(date) { max(started.date - date, 0s) } else { 0s }
  issued_at = folder.now() - started.age() - age_at_start
  login.sign_in(tokens.assuming(folder.setup.lifetime), issued_at)
  folder.save(login)
}

// Prints `signed out` while it still has the folder, so that no sign-in can come before that.
pub fn sign_out(path: Path) {
  claim never uses renewer.start
  claim before io.write_stdout(_) {
    last Folder.save(_, saved) returned _
      and saved.is_signed_out()
      and saved.dropped_in_a_row == 0
      and Folder.remove_leftovers returned _
  }

  // As that's printed, the folder shows the sign-out to the jobs that began before it or during it.
  claim before io.write_stdout(_) {
    last Folder.login returned found
      and last Folder.save(_, saved) returned _
      and saved.sign_outs > found.sign_outs
      and saved.is_signing_out
  }

  // No reply is removed while the saved login may still need it.
  claim before Folder.remove_leftovers(_) {
    last Folder.save(_, saved) returned _ and saved.is_signed_out()
  }

  claim if succeeds { io.write_stdout returned _ }

  var folder = Folder.open(path)
  var login = folder.login()

  // An attempt that's shown to be unsent mustn't go on counting as spent, or for the pace.
  _ = settle(edit folder, edit login)
  login.sign_out()
  folder.save(login)
  folder.remove_leftovers()
  io.write_stdout("signed out\n")

  // If this is lost, jobs are only asked to sign in without waiting for their turn.
  login.finish_sign_out()
  folder.save(login) catch _ {}
}

pub fn reject(path: Path, token: Token) -> Ruling {
  claim never uses renewer.start
  claim if succeeds {
    last Login.reject(_, token, _, _) returned ruling and result == ruling
  }

  // A complaint that drops the token is saved, and no other saves anything.
  claim after Login.reject(_, _, _, _) returned :not_current | :kept(_) { Folder.save never called }
  claim if succeeds and result is :dropped {
    last Folder.save(_, saved) returned _ and saved.access is none
  }

  // It's judged by the pace that's in force, and the folder's time.
  claim before Login.reject(_, _, now, pace) {
    last folders.read_saved<Setup>(_, _) returned some(setup)
      and pace == setup.pace
      and last Folder.now returned now
  }

  var folder = Folder.open(path)
  var login = folder.login()
  _ = settle(edit folder, edit login)
  ruling = login.reject(token, folder.now(), folder.setup.pace)
  if ruling is :dropped { folder.save(login) }
  ruling
}

pub fn status(path: Path) -> Status {
  // It only asks for a sign-in if there's no renewal token, and no renewal that may bring one.
  claim if succeeds {
    result.needs_sign_in()
      == (result.login.renewal is :missing or Evidence.verdict returned :lost | :overdue)
  }

  var folder = Folder.open(path)
  var login = folder.login()
  verdict = settle(edit folder, edit login)
  release_finished(edit login, asking: none)
  Status { login, verdict, pace: folder.setup.pace, now: folder.now() }
}

// The token's recorded lifetime covers the job, as of the latest look at the clock.
spec fn is_covered(token: Token, job: Job) -> Bool {
  last Folder.now returned now
    and last Login.hold returned some(access)
    and access.token == token
    and lasts(access, job.length, now)
}

// The last thing that was saved has the job's hold on this token, for all of its declared time.
spec fn is_hold_saved(token: Token, job: Job) -> Bool {
  last Login.hold(_, job, start) returned _
    and Folder.now returned start
    and last Folder.save(_, saved) returned _
    and saved.access is some(access)
    and access.token == token
    and access.holds.has(Hold { until: start + job.length, process: job.process })
}

// What has to be true of a token before a script gets it.
pub spec fn may_hand_out(token: Token, job: Job) -> Bool {
  is_covered(token, job)
    and last folders.read_saved<Setup>(_, _) returned some(setup)
    and (setup.tokens_overlap or is_hold_saved(token, job))
}

// Returns a token that lasts for the job. `patience` limits the wait for other scripts and for
// the pace, but not for a renewal that this call begins.
pub fn obtain(path: Path, job: Job, patience: Duration) -> Token {
  claim if succeeds { may_hand_out(result, job) }

  // A job only has a turn if no sign-out was under way as it began, and none has come since.
  claim before Folder.open(_, _) { folders.glance returned _ }
  claim before take_turn(folder, _) {
    folders.glance.calls.size == 1
      and last folders.glance returned first
      and not first.is_signing_out
      and folder.login().sign_outs == first.sign_outs
  }

  start = Clock.monotonic()
  sign_outs = count_sign_outs(path)

  // How long after the start the pace ends. It's remembered, since the wait may run out at the
  // lock.
  var paced_for = 0s
  loop {
    time_left = max(patience - clock.since(start), 0s)
    folder = Folder.open(path, time_left) catch Problem.busy {
      folders.glance(path).check_sign_outs(sign_outs)
      break
    }

    folder.login().check_sign_outs(sign_outs)
    match take_turn(take folder, job) {
      :served(token) => return token
      :waiting(pace_left) => paced_for = clock.since(start) + pace_left
    }

    if clock.since(start) >= patience { break }
    _ = tasks.sleep(poll_interval)
  }

  pace_left = paced_for - clock.since(start)
  if pace_left > 0s { fail TooSoon.to_renew(pace_left) }
  fail Problem.busy
}

// A job has to count them before its first turn, since it may wait for that through a sign-out.
fn count_sign_outs(path: Path) -> Size {
  login = folders.glance(path)
  if login.is_signing_out { fail Problem.signed_out }
  login.sign_outs
}

// `pace_left` is 0s if the job is only waiting for other scripts.
type Turn = served(Token) | waiting(pace_left: Duration)

// Renews at most once.
fn take_turn(take folder: Folder, job: Job) -> Turn {
  claim before renew(_, _) { last Login.next_step returned :renew }
  claim renew.calls.size <= 1
  claim if succeeds and result is :served(token) {
    is_covered(token, job) and (old folder.setup.tokens_overlap or is_hold_saved(token, job))
  }

  claim before Login.next_step(_, _, _, pace, tokens_overlap) {
    pace == old folder.setup.pace and tokens_overlap == old folder.setup.tokens_overlap
  }

  // Once the seller has signed out, a job is asked to sign in, and nothing is tried on its behalf.
  claim if (old folder).login().is_signed_out() { fails Problem.signed_out and renew never called }

  // Unless a renewal is overdue, a job is only refused if the token doesn't cover it.
  claim if fails Problem and not fails Problem.renewal_overdue {
    last Folder.now returned now
      and ((any Login.next_step(login, _, _, _, _) returned :refuse(_) {
        not login.serves(job, now)
      }) or any hand_out(_, login, _) returned none { not login.serves(job, now) })
  }

  // A renewal only costs a sign-in on the latest verdict about it.
  claim if fails Problem.renewal_lost { last Evidence.verdict returned :lost }
  claim if fails Problem.renewal_overdue { last Evidence.verdict returned :overdue }
  claim if fails Problem.signed_out {
    (any Login.next_step(login, _, _, _, _) returned _ { login.renewal is :missing })
      or any hand_out(_, login, _) returned none { login.renewal is :missing }
  }

  // A job is only called too long if it's as long as a token's whole lifetime.
  claim if fails Problem.job_too_long {
    (any Login.next_step(login, _, _, _, _) returned _ { login.is_outlasted_by(job.length) })
      or any hand_out(_, login, _) returned none { login.is_outlasted_by(job.length) }
  }

  // After a reply, a script is only told to try again if there's a renewal token to try.
  claim if fails Problem.no_access_token | Problem.slow_renewal {
    any hand_out(_, login, _) returned none { login.renewal is :ready(_) }
  }

  // Nor is it told that if all that the reply lacked was a lifetime, which only a setup can mend.
  claim if fails Problem.no_access_token {
    last Evidence.verdict returned :adopt(tokens) and tokens.access is none
  }

  // A token that the folder had as spent is only sent if its evidence says to try it again.
  claim before Running.send(_, sent, _) {
    not (old folder).login().spent.has(fingerprint(sent)) or last Evidence.verdict returned :retry
  }

  // Once it's been sent, nothing is saved that lacks it, unless the evidence of that says the same.
  claim before Folder.save(_, saved) {
    every Running.send(_, sent, _) returned _ {
      saved.spent.has(fingerprint(sent)) or is_found_unsent()
    }
  }

  // A token is only sent by a renewal that began a whole pace after the one that the folder had.
  claim before Running.send(_, _, _) {
    last Folder.save(_, saved) returned _
      and saved.renewal is :sent(attempt)
      and is_pace_from(saved.renewed_at, (old folder).login())
      and is_pace_over(old folder.setup.pace, saved.renewed_at, attempt.started_at)
  }

  // From then on the pace counts from that renewal, unless its evidence says that it wasn't sent.
  claim before Folder.save(_, saved) {
    if Running.send called and not is_found_unsent() {
      last Login.spend(_, _, now, _) returned _ and saved.latest_renewal() == now
    }
  }

  // No token is renewed from under a job whose hold was in the folder.
  claim before renew(_, _) {
    if (old folder).login().access is some(access) and Login.adopt never called {
      every hold in access.holds { is_over(hold, job.process) }
    }
  }

  // Nor is such a hold left out of anything that's saved, while its token is the current one.
  claim before Folder.save(_, saved) {
    if (old folder).login().access is some(access) and Login.adopt never called {
      every hold in access.holds { is_over(hold, job.process) or saved.keeps(hold) }
    }
  }

  // Whatever a job is told, the folder is left without its earlier hold, unless the disk fails.
  claim if not fails io.Error and (old folder).login().access is some(access) {
    if any hold in access.holds { is_own(hold, job.process) } { is_earlier_hold_gone(job) }
  }

  var login = folder.login()
  earlier = settle(edit folder, edit login)
  saved_access = copy login.access
  had_hold = login.is_held_by(job.process)
  release_finished(edit login, asking: job.process)
  prove if (old folder).login().is_signed_out() { login.is_signed_out() and not had_hold }
  now = folder.now()
  step = login.next_step(job.length, now, folder.setup.pace, folder.setup.tokens_overlap)

  // The end of the job's hold is saved at once, unless the save of its next one is about to do
  // that.
  gets_hold = step is :hand_out
    and not folder.setup.tokens_overlap
    and earlier is not some(:pending | :overdue)
  if had_hold and not gets_hold { folder.save(login) }
  if is_unanswered(earlier) { return :waiting(0s) }
  match step {
    :hand_out => {
      if hand_out(edit folder, login, job) is some(token) { return :served(token) }
      if had_hold { folder.save(login) }
      :waiting(0s)
    }
    :wait_to_renew | :give_way => {
      if step is :wait_to_renew { login.add_waiter(processes.own()) }
      if login.access != saved_access { folder.save(login) }
      :waiting(login.left_of(folder.setup.pace, now))
    }
    :refuse(problem) => fail problem
    :renew => {
      verdict = renew(edit folder, edit login) catch Problem(problem) {
        // The renewal never began. If it was on a waiter's behalf, the token may still do for us.
        return :served(hand_out(edit folder, login, job) else fail problem)
      }

      if is_unanswered(verdict) { return :waiting(0s) }
      :served(hand_out(edit folder, login, job) else fail why_no_token(verdict, login, job))
    }
  }
}

spec fn is_own(hold: Hold, asking: ProcessId?) -> Bool {
  hold.process is some(holder) and is_asking(holder, asking)
}

// In the last thing that was saved, the job has no hold but one that it has just been given.
spec fn is_earlier_hold_gone(job: Job) -> Bool {
  last Folder.save(_, saved) returned _
    and if saved.access is some(access) {
      every hold in access.holds {
        not is_own(hold, job.process)
          or (last Login.hold(_, job, start) returned _ and hold.until == start + job.length)
      }
    }
}

spec fn is_found_unsent() -> Bool {
  after Running.send(_, _, _) returned _ { Evidence.verdict returned :retry }
}

// A job that asks again is done with its earlier token, so it never waits for itself.
fn release_finished(edit login: Login, asking: ProcessId?) {
  claim before Login.release(_, finished) {
    every process in finished { is_finished(process, asking) }
  }

  claim if old login.access is some(was) {
    login.access is some(access) and every hold in was.holds {
      access.holds.has(hold) or (hold.process is some(process) and is_finished(process, asking))
    }
  }

  claim if login.access is some(access) {
    every hold in access.holds { not is_own(hold, asking) }
  }

  finished =
    login.watched().filter(process => process.has_pid_of(asking) or process.liveness() is :ended)
  prove every process in finished { is_finished(process, asking) }
  prove if login.access is some(access) {
    every hold in access.holds {
      if hold.process is some(process) and is_asking(process, asking) { finished.has(process) }
    }
  }

  login.release(finished)
}

spec fn is_finished(process: ProcessId, asking: ProcessId?) -> Bool {
  is_asking(process, asking) or ProcessId.liveness(process) returned :ended
}

// Or else its pid has passed to the process that's asking, so it has ended.
spec fn is_asking(process: ProcessId, asking: ProcessId?) -> Bool {
  process.pid == asking?.pid and process.init_start_time == asking?.init_start_time
}

// The job's declared time has run out, or its process has ended or is asking again.
spec fn is_over(hold: Hold, asking: ProcessId?) -> Bool {
  has_run_out(hold) or (hold.process is some(process) and is_finished(process, asking))
}

spec fn has_run_out(hold: Hold) -> Bool {
  any Folder.now returned now { hold.until <= now }
}

// Whether a renewal command may yet answer in time. Fails if one is past its timeout.
fn is_unanswered(verdict: Verdict?) -> Bool {
  if verdict is some(:overdue) { fail Problem.renewal_overdue }
  verdict is some(:pending)
}

fn why_no_token(verdict: Verdict?, login: Login, job: Job) -> Problem {
  if verdict is some(:retry) { return :not_sent }
  if verdict is some(:lost) { return :renewal_lost }
  if login.access is some(access) and access.is_too_short_for(job.length) { return :job_too_long }
  if login.renewal is :missing { return :signed_out }
  if verdict is some(:adopt(tokens)) and tokens.lacks_lifetime() { return :no_lifetime }
  if login.access is none { :no_access_token } else { :slow_renewal }
}

// Records the job's hold and returns the token, or returns none if that doesn't cover the job.
fn hand_out(edit folder: Folder, login: Login, job: Job) -> Token? {
  claim if succeeds and result is some(token) { is_covered(token, job) }
  claim if succeeds and result is some(token) and not old folder.setup.tokens_overlap {
    is_hold_saved(token, job)
  }

  claim before Folder.save(_, saved) {
    if login.access is some(access) {
      every hold in access.holds { has_run_out(hold) or saved.keeps(hold) }
    }
  }

  var held = copy login
  access = try held.hold(job, folder.now())
  if not folder.setup.tokens_overlap {
    folder.save(held)

    // A slow disk may have used up the time that the token had to spare.
    if not access.covers(job.length, folder.now()) {
      folder.save(login)
      return none
    }
  }

  if login.renewal is not :ready(_) {
    Log.line("tokenshare: sign in again soon: this token can't be renewed")
  }

  access.token
}
