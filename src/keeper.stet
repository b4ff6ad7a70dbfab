// `sign-in`, `rejected` and `status`, each of which takes one turn at the folder.
import ./evidence { Evidence }
import ./folders { Folder }
import ./holds { release_finished }
import ./login { Login, Ruling }
import ./recovery { settle }
import ./renewer { Setup }
import ./status { Status }
import ./timeline { Reading }
import ./tokens { Token, Tokens }

// `modified` is the date of the file that the reply came from, if it came from one.
pub fn sign_in(path: Path, tokens: Tokens, started: Reading, modified: Moment?) {
  claim before Login.sign_in(_, given, _) {
    last folders.read_saved<Setup>(_, _) returned some(setup)
      and given == tokens.assuming(setup.lifetime)
  }

  // The lifetime counts from when the helper started, however long that has waited since, or from
  // the file's date if that's earlier.
  claim before Login.sign_in(_, _, issued_at) {
    last Folder.now returned now
      and last Reading.age(started) returned waited
      and issued_at <= now
      and if modified is some(date) and date < started.date {
        issued_at == now - waited - (started.date - date)
      } else {
        issued_at == now - waited
      }
  }

  claim if succeeds {
    last Folder.save(_, saved) returned _
      and any Login.sign_in(signed_in, _, _) returned _ { identical(saved, signed_in) }
  }

  var folder = Folder.open(path)
  var login = folder.login()
  _ = settle(edit folder, edit login)

  // The folder's time may be ahead of the date, so the file's date only tells us an age.
  age_at_start = if modified is some(date) { max(started.date - date, 0s) } else { 0s }
  issued_at = folder.now() - started.age() - age_at_start
  login.sign_in(tokens.assuming(folder.setup.lifetime), issued_at)
  folder.save(login)
}

pub fn reject(path: Path, token: Token) -> Ruling {
  claim never uses renewer.start
  claim if succeeds {
    last Login.reject(_, token, _, _) returned ruling and result == ruling
  }

  // A complaint that drops the token is saved, and no other saves anything.
  claim after Login.reject(_, _, _, _) returned :not_current | :kept(_) { Folder.save never called }
  claim if succeeds and result is :dropped {
    last Folder.save(_, saved) returned _ and saved.access is none
  }

  // It's judged by the pace that's in force, and the folder's time.
  claim before Login.reject(_, _, now, pace) {
    last folders.read_saved<Setup>(_, _) returned some(setup)
      and pace == setup.pace
      and last Folder.now returned now
  }

  var folder = Folder.open(path)
  var login = folder.login()
  _ = settle(edit folder, edit login)
  ruling = login.reject(token, folder.now(), folder.setup.pace)
  if ruling is :dropped { folder.save(login) }
  ruling
}

pub fn status(path: Path) -> Status {
  // It only asks for a sign-in if there's no renewal token, and no renewal that may bring one.
  claim if succeeds {
    result.needs_sign_in()
      == (result.login.renewal is :missing or Evidence.verdict returned :lost | :overdue)
  }

  var folder = Folder.open(path)
  var login = folder.login()
  verdict = settle(edit folder, edit login)
  release_finished(edit login, asking: none)
  Status { login, verdict, pace: folder.setup.pace, now: folder.now() }
}
