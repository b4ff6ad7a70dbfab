// The shared login, and the rules for handing out and renewing its token. Nothing here does any
// I/O.
import json { Json }
import ./pacing { Pace }
import ./problems { Problem }
import ./processes { ProcessId }
import ./tokens { Token, Tokens, fingerprint }

// With a `process`, the job is over as soon as that ends.
pub data Job { length: Duration, process: ProcessId? = none }

// A job's use of the access token. A renewal would cancel that token, so it waits for every hold.
pub data Hold { until: Moment, process: ProcessId? }

pub data Access {
  token: Token,
  issued_at: Moment,
  expires_at: Moment,
  is_from_renewal: Bool,  // If not, it came with a sign-in, and may have had little life left.
  holds: List<Hold> = [],
  waiters: List<ProcessId> = [],  // The helpers that are waiting to renew it.
}

pub type AttemptId = distinct Int

// A renewal whose token may have reached the marketplace.
pub data Attempt {
  id: AttemptId,
  token: Token,
  started_at: Moment,
  command: ProcessId?,  // This is none if the command had ended before it could be identified.
}

pub type Renewal = missing | ready(Token) | sent(Attempt)

pub type Login {
  pub readonly access: Access? = none,
  pub readonly renewal: Renewal = :missing,
  pub readonly spent: Set<Text> = Set(),  // The fingerprint of each token that may have been spent.

  // When the last renewal began that has been adopted, or given up on by a sign-in or sign-out.
  pub readonly renewed_at: Moment? = none,
  pub readonly dropped_in_a_row: Size = 0,

  // A job that's waiting learns of a sign-out by these, as sign_outs.stet explains.
  pub readonly sign_outs: Size = 0,
  pub readonly is_signing_out: Bool = false,  // The latest may not have said that it's done yet.
}
  // The token that's next to be sent has never been spent.
  claim if @renewal is :ready(token) { not @spent.has(fingerprint(token)) }

  // A spent token is remembered for good, unless it turns out not to have been sent.
  claim every method except [restore_unsent] {
    every mark in old @spent { @spent.has(mark) }
  }

  // Only a reply brings an access token or changes its recorded lifetime.
  claim every method except [sign_in, sign_out, give_up, adopt, reject] {
    @access?.token == (old @access)?.token and @access?.expires_at == (old @access)?.expires_at
  }

  // Only a renewal moves the start of the pace, so signing in or out neither restarts nor clears
  // it.
  claim every method except [spend, restore_unsent, adopt] {
    @latest_renewal() == (old self).latest_renewal()
  }

  // An attempt that's found to be unsent leaves the renewal before it as the latest.
  claim every method except [sign_in, sign_out, give_up, adopt] { @renewed_at == old @renewed_at }

  claim every method except [sign_in, sign_out, give_up, adopt, reject] {
    @dropped_in_a_row == old @dropped_in_a_row
  }

  // No sign-out is ever forgotten.
  claim every method except [sign_out] { @sign_outs == old @sign_outs }

pub Login is Json

pub fn Login.new() -> Login { Login {} }

// When the latest renewal began that may have sent its token. An attempt counts from the moment
// that it's recorded, and leaves no trace if it's found to be unsent.
pub fn Login.latest_renewal(self) -> Moment? {
  if @renewal is :sent(attempt) { attempt.started_at } else { @renewed_at }
}

// The pace allows no renewal before this much more time has passed.
pub spec fn Login.is_paced_for(self, length: Duration, pace: Pace?, now: Moment) -> Bool {
  pace is some(gap)
    and @latest_renewal() is some(began)
    and now.micros() + length.micros() <= began.micros() + gap.micros()
}

// The pace allows a renewal now, if the latest one began then.
pub spec fn is_pace_over(pace: Pace?, latest: Moment?, now: Moment) -> Bool {
  if pace is some(gap) and latest is some(began) { now.micros() - began.micros() >= gap.micros() }
}

// How much is left of a period, such as the pace or a grace, that's measured from the start of the
// latest renewal. It's 0s if there's no such period, or has been no renewal.
pub fn Login.left_from_latest_renewal(self, period: Duration?, now: Moment) -> Duration {
  (some(length), some(began)) = (period, @latest_renewal()) else return 0s
  max(length - (now - began), 0s)
}

pub fn Login.sign_in(edit self, tokens: Tokens, issued_at: Moment) {
  claim succeeds == (tokens.renewal is some(next) and not (old @spent).has(fingerprint(next)))
  claim if succeeds and tokens.renewal is some(next) and old @renewal != :ready(next) {
    @renewal == :ready(next) and is_recorded(@access, tokens, issued_at) and @dropped_in_a_row == 0
  } else {
    identical(self, old self)
  }

  renewal = tokens.renewal else fail Problem.not_a_reply
  if @spent.has(fingerprint(renewal)) { fail Problem.already_spent }

  // The same reply given twice mustn't restart its access token's lifetime.
  if @renewal == :ready(renewal) { return }
  @give_up()
  @access = access_from(tokens, issued_at, is_from_renewal: false)
  @renewal = :ready(renewal)
  @is_signing_out = false
}

pub fn Login.sign_out(edit self) {
  claim @has_no_token() and @dropped_in_a_row == 0
  claim identical(@spent, old @spent)
  claim @sign_outs > old @sign_outs and @is_signing_out

  @give_up()
  @sign_outs += 1
  @is_signing_out = true
}

pub fn Login.finish_sign_out(edit self) { @is_signing_out = false }

// Forgets the tokens, and gives up on any renewal that's under way. The marketplace still knows
// what it was sent and when, so the spent tokens and the start of the pace are kept.
fn Login.give_up(edit self) {
  @renewed_at = @latest_renewal()
  @dropped_in_a_row = 0
  @access = none
  @renewal = :missing
}

// There's no attempt whose reply could bring one, either. That's so after a sign-out, and in a new
// folder.
pub spec fn Login.has_no_token(self) -> Bool { @access is none and @renewal is :missing }

// Marks the renewal token as spent, and returns it. Save the login before sending it.
pub fn Login.spend(edit self, id: AttemptId, now: Moment, command: ProcessId?) -> Token {
  claim old @renewal == :ready(result) and not (old @spent).has(fingerprint(result))
  claim @renewal == :sent(Attempt { id, token: result, started_at: now, command })
  claim @spent.has(fingerprint(result))

  :ready(token) = copy @renewal else panic("a renewal is only started with a token that's ready")
  @renewal = :sent(Attempt { id, token, started_at: now, command })
  @spent.add(fingerprint(token))
  token
}

// Makes the latest attempt's token ready again, once it's certain that it was never sent.
pub fn Login.restore_unsent(edit self) {
  claim old @renewal is :sent(attempt) and @renewal == :ready(attempt.token)

  // No other token is forgotten.
  claim every mark in old @spent {
    @spent.has(mark) or (old @renewal is :sent(attempt) and mark == fingerprint(attempt.token))
  }

  :sent(unsent) = copy @renewal else panic("only an attempt can be found to be unsent")
  _ = @spent.swap_remove(fingerprint(unsent.token))
  @renewal = :ready(unsent.token)
}

// Takes the tokens from a renewal's reply. Their lifetime counts from the start of the attempt,
// since the marketplace may have issued them at any time after that.
pub fn Login.adopt(edit self, attempt: Attempt, tokens: Tokens) {
  claim has_adopted(self, attempt, tokens)
  claim identical(@spent, old @spent)
  claim @latest_renewal() == attempt.started_at
  claim @dropped_in_a_row == if old @access is none { old @dropped_in_a_row } else { 0 }

  @renewed_at = attempt.started_at
  if @access is not none { @dropped_in_a_row = 0 }
  @access = access_from(tokens, attempt.started_at, is_from_renewal: true)
  @renewal = if tokens.renewal is some(next) and not @spent.has(fingerprint(next)) {
    :ready(next)
  } else {
    :missing
  }
}

// The attempt is over, its access token is recorded, and a new renewal token is never dropped.
pub spec fn has_adopted(login: Login, attempt: Attempt, tokens: Tokens) -> Bool {
  is_recorded(login.access, tokens, attempt.started_at)
    and if tokens.renewal is some(next) and not login.spent.has(fingerprint(next)) {
      login.renewal == :ready(next)
    } else {
      login.renewal is :missing
    }
}

// What came of a complaint.
pub type Ruling =
  | dropped
  | not_current
  | kept(time_left: Duration)  // How long it is until a complaint would drop the token.

// Drops the access token if it's the one that was rejected and its grace is over, so that the next
// job renews it.
pub fn Login.reject(edit self, token: Token, now: Moment, pace: Pace?) -> Ruling {
  claim (result is not :not_current) == (old @access is some(access) and access.token == token)
  claim if result is :dropped { @access is none and @renewal == old @renewal }
  claim if pace is none { result is not :kept(_) }

  // Nobody loses a token that has time left while the pace forbids a new one.
  claim if old @access is some(access) and now < access.expires_at {
    is_pace_over(pace, @latest_renewal(), now) or @access == access
  }

  // A token is kept just while it has both time and grace left.
  claim if old @access is some(access) and access.token == token {
    left = min(grace_micros_left(old self, pace, now), access.expires_at.micros() - now.micros())
    (result is :kept(_)) == (left > 0)
  }

  claim if result is :dropped and old @access is some(access) {
    @dropped_in_a_row == if now < access.expires_at { old @dropped_in_a_row + 1 } else { 0 }
  }

  // Any other complaint changes nothing, so it can't cause a renewal.
  claim if result is not :dropped { identical(self, old self) }

  current = @access else return :not_current
  if current.token != token { return :not_current }
  grace = pace.map(gap => pacing.grace(gap, @dropped_in_a_row))
  time_left = min(@left_from_latest_renewal(grace, now), current.expires_at - now)
  if time_left > 0s { return :kept(time_left) }

  @dropped_in_a_row = if now < current.expires_at { @dropped_in_a_row + 1 } else { 0 }
  @access = none
  :dropped
}

spec fn grace_micros_left(login: Login, pace: Pace?, now: Moment) -> Int {
  gap = pace else return 0
  began = login.latest_renewal() else return 0
  grace = match login.dropped_in_a_row {
    0 => gap.micros()
    1 => 2 * gap.micros()
    2 => 4 * gap.micros()
    3 => 8 * gap.micros()
    else => 16 * gap.micros()
  }

  began.micros() + grace - now.micros()
}

// The access token is the reply's, with the reply's lifetime. Without both, no older one stays.
spec fn is_recorded(access: Access?, tokens: Tokens, issued_at: Moment) -> Bool {
  grant = tokens.access else return access is none
  lifetime = grant.lifetime else return access is none
  access is some(recorded)
    and recorded.token == grant.token
    and recorded.expires_at == issued_at + lifetime
}

fn access_from(tokens: Tokens, issued_at: Moment, is_from_renewal: Bool) -> Access? {
  grant = try tokens.access
  lifetime = try grant.lifetime
  Access { token: grant.token, issued_at, expires_at: issued_at + lifetime, is_from_renewal }
}

// The rule for handing out a token, in exact arithmetic.
pub spec fn lasts(access: Access, length: Duration, now: Moment) -> Bool {
  now.micros() + length.micros() <= access.expires_at.micros()
}

pub spec fn Login.serves(self, job: Job, now: Moment) -> Bool {
  @access is some(access) and lasts(access, job.length, now)
}

pub fn Access.covers(self, length: Duration, now: Moment) -> Bool { length <= @expires_at - now }

pub fn Access.is_too_short_for(self, length: Duration) -> Bool {
  length >= @expires_at - @issued_at
}

// Whether the marketplace's tokens are known to be too short for such a job, so that a renewal
// would be wasted on it.
fn Access.rules_out(self, length: Duration, now: Moment) -> Bool {
  @is_from_renewal and now < @expires_at and @is_too_short_for(length)
}

// Even if it had started as the token was issued, such a job would have had no time to spare.
pub spec fn Login.is_outlasted_by(self, length: Duration) -> Bool {
  @access is some(access)
    and access.issued_at.micros() + length.micros() >= access.expires_at.micros()
}

// Returns when the last job that holds the token has to be done, or none if none holds it.
pub fn Access.held_until(self, now: Moment) -> Moment? {
  @holds.map(hold => hold.until).filter(until => until > now).max()
}

pub fn Access.is_held_by(self, process: ProcessId?) -> Bool {
  @holds.any(hold => hold.process is some(holder) and holder.has_pid_of(process))
}

pub type Step =
  | hand_out
  | renew
  | wait_to_renew   // Other jobs hold the token, or the pace forbids a renewal for now.
  | give_way        // The token covers this job, but the job would put off another's renewal.
  | wait_for_reply  // A renewal is under way. Only its evidence shows that, so `next_step` can't.
  | refuse(Problem)

// Decides what to do for a job of this length that starts now.
pub fn Login.next_step(
  self,
  length: Duration,
  now: Moment,
  pace: Pace?,
  tokens_overlap: Bool,
) -> Step {
  // A token isn't renewed from under a job.
  claim if result is :renew and @access is some(access) {
    every hold in access.holds { hold.until <= now }
  }

  claim if result is :renew {
    @renewal is :ready(_) and is_pace_over(pace, @latest_renewal(), now)
  }

  claim if result is :refuse(:job_too_long) { @is_outlasted_by(length) }

  // A job that the token covers gets it at once, unless a renewal is waiting.
  claim if @access is some(access) and lasts(access, length, now) and access.waiters.is_empty() {
    result is :hand_out
  }

  // Even then it does if it will end within the pace, or if tokens overlap under a pace.
  claim if @access is some(access) and lasts(access, length, now) and pace is not none {
    if tokens_overlap or (length > 0s and @is_paced_for(length, pace, now)) { result is :hand_out }
  }

  // A job only waits while a hold or the pace is all that's in the way of a renewal.
  claim if result is :wait_to_renew | :give_way {
    @renewal is :ready(_)
      and (not is_pace_over(pace, @latest_renewal(), now)
        or (@access is some(access) and any hold in access.holds { hold.until > now }))
  }

  // No new job puts off a renewal that's waiting. If tokens overlap it can't, since it has no hold.
  claim if result is :hand_out
      and @renewal is :ready(_)
      and @access is some(access)
      and not access.waiters.is_empty() {
    (any hold in access.holds { now.micros() + length.micros() <= hold.until.micros() })
      or @is_paced_for(length, pace, now)
      or (tokens_overlap and pace is not none)
  }

  pace_left = @left_from_latest_renewal(pace, now)
  holds_left = if @access?.held_until(now) is some(until) { until - now } else { 0s }
  until_renewal = max(pace_left, holds_left)
  if @access is some(access) {
    if access.covers(length, now) {
      if access.waiters.is_empty() or @renewal is not :ready(_) { return :hand_out }
      if tokens_overlap and pace is not none { return :hand_out }

      // Renewing on the waiters' behalf means that one that's been suspended holds nobody up.
      if until_renewal == 0s { return :renew }
      return if length <= until_renewal { :hand_out } else { :give_way }
    }

    if access.rules_out(length, now) { return :refuse(:job_too_long) }
  }

  match @renewal {
    :ready(_) => if until_renewal == 0s { :renew } else { :wait_to_renew }
    :sent(_) => :refuse(:renewal_lost)
    :missing => :refuse(:no_renewal_token)
  }
}

// Whether the login has this hold, or a longer one that stands for it.
pub spec fn Login.keeps(self, hold: Hold) -> Bool {
  @access is some(access)
    and any kept in access.holds { kept.process == hold.process and kept.until >= hold.until }
}

// Records that a job starts now. Returns its token, or none if the token doesn't cover it.
pub fn Login.hold(edit self, job: Job, now: Moment) -> Access? {
  claim (result is not none) == (old @access is some(was) and lasts(was, job.length, now))
  claim if result is some(held) {
    @access == held and held.holds.has(Hold { until: now + job.length, process: job.process })
  }

  // The token and its recorded lifetime are unchanged, and no running job loses its hold.
  claim if result is some(held) and old @access is some(was) {
    held.token == was.token and held.expires_at == was.expires_at and every earlier in was.holds {
      earlier.until <= now or any kept in held.holds {
        kept.process == earlier.process and kept.until >= earlier.until
      }
    }
  }

  edit access = @access else return none
  if not access.covers(job.length, now) { return none }
  until = now + job.length

  // The new hold stands for any like it that end sooner, so frequent callers don't grow the list.
  access.holds.retain(hold => hold.until > (if hold.process == job.process { until } else { now }))
  access.holds.push(Hold { until, process: job.process })
  copy access
}

// The waiters are kept in order, so one that's released and waits again leaves nothing to save.
pub fn Login.add_waiter(edit self, helper: ProcessId) {
  edit access = @access else return
  _ = access.waiters.push_unique(helper)
  access.waiters.sort_by(waiter => (waiter.pid, waiter.init_start_time else 0))
}

// The processes that hold the token or are waiting to renew it.
pub fn Login.watched(self) -> List<ProcessId> {
  claim if @access is some(current) {
    every hold in current.holds {
      if hold.process is some(process) { result.has(process) }
    }
  }

  access = @access else return []
  access.holds.filter_map(hold => hold.process) + access.waiters
}

// Ends the holds and the waits of these processes.
pub fn Login.release(edit self, finished: [ProcessId]) {
  claim if @access is some(access) {
    every hold in access.holds {
      not (hold.process is some(process) and finished.has(process))
    }
  }

  // Every other job keeps its hold.
  claim if old @access is some(was) {
    @access is some(access) and every hold in was.holds {
      access.holds.has(hold) or (hold.process is some(process) and finished.has(process))
    }
  }

  edit access = @access else return
  access.holds.retain(hold => not (hold.process is some(process) and finished.has(process)))
  access.waiters.retain(helper => not finished.has(helper))
}
