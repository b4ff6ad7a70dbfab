// One turn at the locked folder, on behalf of a job.
import io
import ./evidence { Verdict }
import ./folders { Folder }
import ./holds { end_earlier_hold, hand_out, release_finished }
import ./login { Job, Login, Step }
import ./problems { Problem }
import ./processes
import ./recovery { settle }
import ./renewal { renew }
import ./renewer { Running }
import ./rules
import ./tokens { Token }

// `pace_left` is 0s if the job is only waiting for other jobs.
pub type Turn = served(Token) | waiting(pace_left: Duration)

// Renews at most once.
pub fn take_turn(take folder: Folder, job: Job) -> Turn {
  proved require folder.stored_access == folder.login().access
  spec found = (old folder).login()

  // What the job is told.
  claim if succeeds and result is :served(token) { rules.may_serve(token, job, old folder.setup) }
  claim if fails Problem(problem) { rules.may_refuse(job, problem) }
  claim if fails Problem(problem) { rules.is_accurate(problem, job) }
  claim if found.has_no_token() { fails Problem.no_renewal_token and renew never called }
  claim before Folder.save(open, _) { not open.login().has_no_token() }

  // The renewal that it may begin.
  claim renew.calls.size <= 1
  claim before renew(_, _) { last Login.next_step returned :renew }
  claim before Running.send(_, sent, _) { rules.is_unspent(sent, found) }
  claim before Running.send(_, _, _) { rules.has_waited(old folder.setup.pace, found) }
  claim before Folder.save(_, saved) { rules.records_renewal(saved) }

  // The holds that were in the folder.
  claim before renew(_, _) { rules.are_holds_over(found, job) }
  claim before Folder.save(_, saved) { rules.keeps_holds(saved, found, job) }
  claim if not fails io.Error and rules.has_hold(found, job) { rules.is_earlier_hold_gone(job) }

  var login = folder.login()
  earlier = settle(edit folder, edit login)
  prove folder.stored_access == login.access
  prove if Login.adopt called {
    not rules.has_hold(login, job) and rules.is_earlier_hold_gone(job)
  }

  release_finished(edit login, asking: job.process)
  prove not rules.has_hold(login, job)
  prove if found.has_no_token() { login.has_no_token() and folder.stored_access is none }
  now = folder.now()
  step = choose_step(folder, login, earlier, job, now)
  if step is :hand_out and hand_out(edit folder, login, job) is some(token) {
    return :served(token)
  }

  // The job has no new hold to take the place of its earlier one.
  end_earlier_hold(edit folder, login, job)
  prove if rules.has_hold(found, job) { rules.is_earlier_hold_gone(job) }
  match step {
    :hand_out | :wait_for_reply => :waiting(0s)
    :wait_to_renew | :give_way => {
      if step is :wait_to_renew { login.add_waiter(processes.own()) }
      prove not rules.has_hold(login, job)
      if login.access != folder.stored_access { folder.save(login) }
      :waiting(login.left_from_latest_renewal(folder.setup.pace, now))
    }
    :refuse(problem) => fail problem
    :renew => renew_for(edit folder, edit login, job)
  }
}

// `earlier` is the verdict on the renewal that was under way as the turn began, if there was one.
fn choose_step(folder: Folder, login: Login, earlier: Verdict?, job: Job, now: Moment) -> Step {
  claim before Login.next_step(_, _, _, pace, tokens_overlap) {
    pace == folder.setup.pace and tokens_overlap == folder.setup.tokens_overlap
  }

  if earlier is some(:pending) { return :wait_for_reply }
  if earlier is some(:overdue) { return :refuse(:renewal_overdue) }
  login.next_step(job.length, now, folder.setup.pace, folder.setup.tokens_overlap)
}

fn renew_for(edit folder: Folder, edit login: Login, job: Job) -> Turn {
  claim if fails Problem(problem) { rules.may_refuse(job, problem) }
  claim if fails Problem(problem) { rules.is_accurate(problem, job) }
  claim if not fails io.Error and not rules.has_hold(old login, job) {
    Folder.save never called or rules.is_earlier_hold_gone(job)
  }

  verdict = renew(edit folder, edit login) catch Problem(problem) {
    // The renewal never began. If it was on a waiter's behalf, the token may still do for us.
    return :served(hand_out(edit folder, login, job) else fail problem)
  }

  prove if not rules.has_hold(old login, job) {
    not rules.has_hold(login, job) and rules.is_earlier_hold_gone(job)
  }

  if verdict is some(:pending) { return :waiting(0s) }
  if verdict is some(:overdue) { fail Problem.renewal_overdue }
  :served(hand_out(edit folder, login, job) else fail why_no_token(verdict, login, job))
}

fn why_no_token(verdict: Verdict?, login: Login, job: Job) -> Problem {
  if verdict is some(:retry) { return :not_sent }
  if verdict is some(:lost) { return :renewal_lost }
  if login.access is some(access) and access.is_too_short_for(job.length) { return :job_too_long }
  if login.renewal is :missing { return :no_renewal_token }
  if verdict is some(:adopt(tokens)) and tokens.lacks_lifetime() { return :no_lifetime }
  if login.access is none { :no_access_token } else { :slow_renewal }
}
