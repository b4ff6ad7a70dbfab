// What each command does with the folder.
import ./folders { Folder }
import ./problems { Problem }
import ./tokens { Token, Tokens }

pub fn sign_in(path: Path, tokens: Tokens, issued_at: Moment) {
  folder = Folder.open(path)
  var login = folder.load()
  login.sign_in(tokens, issued_at)
  folder.save(login)
}

pub fn obtain(path: Path, length: Duration) -> Token {
  folder = Folder.open(path)
  folder.load().token_for(length, Clock.now()) else fail Problem.signed_out
}
