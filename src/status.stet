// The report that `status` prints. It never shows a token.
import ./evidence { Verdict }
import ./login { Access, Attempt, Login }
import ./pacing { Pace }

// `verdict` is about the renewal that was under way, if there was one.
pub data Status { login: Login, verdict: Verdict?, pace: Pace?, now: Moment }

pub fn Status.needs_sign_in(self) -> Bool {
  match @login.renewal {
    :ready(_) => false
    :sent(_) => @verdict is not some(:pending)
    :missing => true
  }
}

pub fn Status.report(self) -> Text {
  access = if @login.access is some(current) { describe_access(current, @now) } else { "none" }
  renewal = match @login.renewal {
    :ready(_) => "ready"
    :sent(attempt) => describe_attempt(attempt, @verdict)
    :missing => "none"
  }

  advice = if @needs_sign_in() { ", sign in again" } else { "" }
  lines = "access token: {access}\nrenewal: {renewal}{advice}\n"
  if @pace is none { return lines }
  seconds = pacing.whole_seconds(@login.left_from_latest_renewal(@pace, @now))
  "{lines}pace: next renewal in {seconds}s, {@login.dropped_in_a_row} dropped in a row\n"
}

fn describe_access(access: Access, now: Moment) -> Text {
  if access.expires_at <= now { return "expired" }
  var words = "valid for {(access.expires_at - now).seconds()}s"
  if access.held_until(now) is some(until) { words += ", held for {(until - now).seconds()}s" }
  if not access.waiters.is_empty() { words += ", {access.waiters.size} waiting to renew it" }
  words
}

fn describe_attempt(attempt: Attempt, verdict: Verdict?) -> Text {
  process = if attempt.command is some(command) { " in process {command.pid}" } else { "" }
  if verdict is some(:pending) { return "under way{process}" }
  if verdict is some(:overdue) { "overdue{process}" } else { "lost" }
}
