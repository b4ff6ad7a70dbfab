// What each command does with the folder.
import ./folders { Folder }
import ./login { Login }
import ./problems { Problem }
import ./renewer
import ./tokens { Token, Tokens }

pub fn sign_in(path: Path, tokens: Tokens, issued_at: Moment) {
  folder = Folder.open(path)
  var login = folder.load()
  login.sign_in(tokens, issued_at)
  folder.save(login)
}

// Returns a token that lasts for a job of this length. It renews at most once.
pub fn obtain(path: Path, length: Duration) -> Token {
  folder = Folder.open(path)
  var login = folder.load()
  if login.next_step(length, Clock.now()) is :renew { renew(folder, edit login) }
  match login.next_step(length, Clock.now()) {
    :hand_out(access) => access.token
    :refuse(problem) => fail problem
    :renew => fail if login.access is none { Problem.no_access_token } else { Problem.job_too_long }
  }
}

// The command is started before the token is marked as spent, so one that can't start costs
// nothing. It's given the token only once that mark is on the disk.
fn renew(folder: Folder, edit login: Login) {
  folder.clear_evidence()
  var running = renewer.start(folder.setup, folder.reply_file(), folder.log_file())
  token = login.spend(Clock.now())
  folder.save(login)
  running.send(token, folder.setup.timeout)
  running.wait(folder.setup.timeout)
  if login.renewal is :sent(attempt) and folder.read_reply() is :tokens(tokens) {
    login.adopt(copy attempt, tokens)
    folder.save(login)
  }
}
