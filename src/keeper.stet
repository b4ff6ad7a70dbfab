// What each command does with the folder.
import sockets
import tasks
import ./evidence { Evidence, Verdict }
import ./folders { Folder }
import ./login { AttemptId, Login }
import ./problems { Problem }
import ./renewer { Running }
import ./tokens { Token, Tokens }

const poll_interval = 200ms

pub fn sign_in(path: Path, tokens: Tokens, issued_at: Moment) {
  folder = Folder.open(path)
  var login = folder.load()
  _ = settle(folder, edit login)
  login.sign_in(tokens, issued_at)
  folder.save(login)
}

// Returns whether the token was the current one.
pub fn reject(path: Path, token: Token) -> Bool {
  folder = Folder.open(path)
  var login = folder.load()
  _ = settle(folder, edit login)
  was_current = login.reject(token)
  if was_current { folder.save(login) }
  was_current
}

// Returns a token that lasts for a job of this length.
pub fn obtain(path: Path, length: Duration) -> Token {
  loop {
    if take_turn(Folder.open(path), length) is some(token) { return token }
    _ = tasks.sleep(poll_interval)
  }
}

// Renews at most once. Returns none if the job has to wait for another turn.
fn take_turn(folder: Folder, length: Duration) -> Token? {
  var login = folder.load()
  var verdict = settle(folder, edit login)
  if login.next_step(length, Clock.now()) is :renew { verdict = renew(folder, edit login) }
  if verdict is some(:pending) { return none }
  if verdict is some(:overdue) { fail Problem.renewal_overdue }
  match login.next_step(length, Clock.now()) {
    :hand_out(access) => access.token
    :refuse(problem) => fail problem
    :renew if verdict is some(:retry) => fail Problem.not_sent
    :renew if login.access is none => fail Problem.no_access_token
    :renew => fail Problem.job_too_long
  }
}

// The command is started before the token is marked as spent, so one that can't start costs
// nothing. It's given the token only once that mark is on the disk.
fn renew(folder: Folder, edit login: Login) -> Verdict? {
  id = folder.prepare_attempt()
  running = renewer.start(folder.setup, folder.reply_file(id), folder.log_file(id))
  token = without_interruption(() => hand_over(folder, edit login, id, running))
  running.wait(folder.setup.timeout)
  settle(folder, edit login, was_taken_back: running.take_back(token))
}

fn hand_over(folder: Folder, edit login: Login, id: AttemptId, running: Running) -> Token {
  token = login.spend(id, Clock.now(), running.process())
  folder.save(login) catch e {
    // The mark may be visible though the save failed, and would cost a needless sign-in.
    login.restore_unsent()
    folder.save(login) catch _ {}
    fail e
  }

  running.send(token, folder.setup.timeout)
  token
}

// Puts off a signal until the work is done, so that Ctrl-C can't leave a token marked as spent
// that the command never got.
fn without_interruption<E>(work: fn() -> Token fails E) -> Token {
  sockets.receive_signals([:int, :term, :hup], signals => {
    token = work()
    if signals.next(wait: 0s) is some(signal) { Signals.exit_with_signal(signal) }
    token
  })
}

// Acts on the evidence of a renewal that's under way, whoever began it. Returns none if there's no
// such renewal.
fn settle(folder: Folder, edit login: Login, was_taken_back: Bool = false) -> Verdict? {
  :sent(attempt) = copy login.renewal else return none

  // The reply is read last, so that it's complete if the command is seen to have ended.
  command = attempt.command?.liveness() else :ended
  is_overdue = Clock.now() - attempt.started_at >= folder.setup.timeout
  verdict =
    Evidence { reply: folder.read_reply(attempt.id), command, is_overdue, was_taken_back }.verdict()
  match verdict {
    :adopt(tokens) => login.adopt(attempt, tokens)
    :retry => login.restore_unsent()
    :pending | :overdue | :lost => return verdict
  }

  folder.save(login)
  verdict
}
