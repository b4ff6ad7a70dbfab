// One turn at the locked folder, on behalf of a job.
import io
import ./evidence { Evidence, Verdict }
import ./folders { Folder }
import ./holds { end_earlier_hold, hand_out, release_finished }
import ./login { Job, Login, Step, is_pace_over }
import ./problems { Problem }
import ./processes
import ./recovery { settle }
import ./renewal { renew }
import ./renewer { Running }
import ./rules {
  is_covered, is_earlier_hold_gone, is_found_unsent, is_hold_saved, is_over, is_own, is_pace_from,
}
import ./tokens { Token, fingerprint }

// `pace_left` is 0s if the job is only waiting for other scripts.
pub type Turn = served(Token) | waiting(pace_left: Duration)

// Renews at most once.
pub fn take_turn(take folder: Folder, job: Job) -> Turn {
  proved require folder.stored_access == folder.login().access
  claim before renew(_, _) { last Login.next_step returned :renew }
  claim renew.calls.size <= 1
  claim if succeeds and result is :served(token) {
    is_covered(token, job) and (old folder.setup.tokens_overlap or is_hold_saved(token, job))
  }

  claim before Login.next_step(_, _, _, pace, tokens_overlap) {
    pace == old folder.setup.pace and tokens_overlap == old folder.setup.tokens_overlap
  }

  // Once the seller has signed out, a job is asked to sign in, and nothing is tried on its behalf.
  claim if (old folder).login().is_signed_out() { fails Problem.signed_out and renew never called }

  // Unless a renewal is overdue, a job is only refused if the token doesn't cover it.
  claim if fails Problem and not fails Problem.renewal_overdue {
    last Folder.now returned now
      and ((any Login.next_step(login, _, _, _, _) returned :refuse(_) {
        not login.serves(job, now)
      }) or any hand_out(_, login, _) returned none { not login.serves(job, now) })
  }

  // A renewal only costs a sign-in on the latest verdict about it.
  claim if fails Problem.renewal_lost { last Evidence.verdict returned :lost }
  claim if fails Problem.renewal_overdue { last Evidence.verdict returned :overdue }
  claim if fails Problem.signed_out {
    (any Login.next_step(login, _, _, _, _) returned _ { login.renewal is :missing })
      or any hand_out(_, login, _) returned none { login.renewal is :missing }
  }

  // A job is only called too long if it's as long as a token's whole lifetime.
  claim if fails Problem.job_too_long {
    (any Login.next_step(login, _, _, _, _) returned _ { login.is_outlasted_by(job.length) })
      or any hand_out(_, login, _) returned none { login.is_outlasted_by(job.length) }
  }

  // After a reply, a script is only told to try again if there's a renewal token to try.
  claim if fails Problem.no_access_token | Problem.slow_renewal {
    any hand_out(_, login, _) returned none { login.renewal is :ready(_) }
  }

  // Nor is it told that if all that the reply lacked was a lifetime, which only a setup can mend.
  claim if fails Problem.no_access_token {
    last Evidence.verdict returned :adopt(tokens) and tokens.access is none
  }

  // A token that the folder had as spent is only sent if its evidence says to try it again.
  claim before Running.send(_, sent, _) {
    not (old folder).login().spent.has(fingerprint(sent)) or last Evidence.verdict returned :retry
  }

  // Once it's been sent, nothing is saved that lacks it, unless the evidence of that says the same.
  claim before Folder.save(_, saved) {
    every Running.send(_, sent, _) returned _ {
      saved.spent.has(fingerprint(sent)) or is_found_unsent()
    }
  }

  // A token is only sent by a renewal that began a whole pace after the one that the folder had.
  claim before Running.send(_, _, _) {
    last Folder.save(_, saved) returned _
      and saved.renewal is :sent(attempt)
      and is_pace_from(saved.renewed_at, (old folder).login())
      and is_pace_over(old folder.setup.pace, saved.renewed_at, attempt.started_at)
  }

  // From then on the pace counts from that renewal, unless its evidence says that it wasn't sent.
  claim before Folder.save(_, saved) {
    if Running.send called and not is_found_unsent() {
      last Login.spend(_, _, now, _) returned _ and saved.latest_renewal() == now
    }
  }

  // No token is renewed from under a job whose hold was in the folder.
  claim before renew(_, _) {
    if (old folder).login().access is some(access) and Login.adopt never called {
      every hold in access.holds { is_over(hold, job.process) }
    }
  }

  // Nor is such a hold left out of anything that's saved, while its token is the current one.
  claim before Folder.save(_, saved) {
    if (old folder).login().access is some(access) and Login.adopt never called {
      every hold in access.holds { is_over(hold, job.process) or saved.keeps(hold) }
    }
  }

  // Whatever a job is told, the folder is left without its earlier hold, unless the disk fails.
  claim if not fails io.Error and (old folder).login().access is some(access) {
    if any hold in access.holds { is_own(hold, job.process) } { is_earlier_hold_gone(job) }
  }

  var login = folder.login()
  earlier = settle(edit folder, edit login)
  release_finished(edit login, asking: job.process)
  now = folder.now()
  step = choose_step(folder, login, earlier, job, now)
  if step is :hand_out and hand_out(edit folder, login, job) is some(token) {
    return :served(token)
  }

  // The job has no new hold to take the place of its earlier one.
  end_earlier_hold(edit folder, login, job)
  match step {
    :hand_out | :wait_for_reply => :waiting(0s)
    :wait_to_renew | :give_way => {
      if step is :wait_to_renew { login.add_waiter(processes.own()) }
      if login.access != folder.stored_access { folder.save(login) }
      :waiting(login.left_of(folder.setup.pace, now))
    }
    :refuse(problem) => fail problem
    :renew => renew_for(edit folder, edit login, job)
  }
}

// `earlier` is the verdict on the renewal that was under way as the turn began, if there was one.
fn choose_step(folder: Folder, login: Login, earlier: Verdict?, job: Job, now: Moment) -> Step {
  if earlier is some(:pending) { return :wait_for_reply }
  if earlier is some(:overdue) { return :refuse(:renewal_overdue) }
  login.next_step(job.length, now, folder.setup.pace, folder.setup.tokens_overlap)
}

fn renew_for(edit folder: Folder, edit login: Login, job: Job) -> Turn {
  verdict = renew(edit folder, edit login) catch Problem(problem) {
    // The renewal never began. If it was on a waiter's behalf, the token may still do for us.
    return :served(hand_out(edit folder, login, job) else fail problem)
  }

  if verdict is some(:pending) { return :waiting(0s) }
  if verdict is some(:overdue) { fail Problem.renewal_overdue }
  :served(hand_out(edit folder, login, job) else fail why_no_token(verdict, login, job))
}

fn why_no_token(verdict: Verdict?, login: Login, job: Job) -> Problem {
  if verdict is some(:retry) { return :not_sent }
  if verdict is some(:lost) { return :renewal_lost }
  if login.access is some(access) and access.is_too_short_for(job.length) { return :job_too_long }
  if login.renewal is :missing { return :signed_out }
  if verdict is some(:adopt(tokens)) and tokens.lacks_lifetime() { return :no_lifetime }
  if login.access is none { :no_access_token } else { :slow_renewal }
}
