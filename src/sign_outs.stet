// Signing out, and how a job that's waiting learns of it.
//
// A job that waits through a sign-out mustn't get a later sign-in's token, which may be another
// account's. But it only sees the login now and then, and by its next look a sign-in may have come.
// So it keeps a Watch on two fields of the login:
//
// - `sign_outs` counts the sign-outs, and is never lowered. The job reads it as it starts, without
//   the lock, since the lock may be the very thing that it waits for. It's refused if the count has
//   changed when it gets a turn, or when its wait for the lock runs out.
// - `is_signing_out` closes the gap between raising that count and printing `signed out`. A job
//   that starts in the gap was waiting at the sign-out, though it reads the new count, so it's
//   refused at once. The sign-out clears the mark once it has printed. If it's killed first, the
//   next sign-out or sign-in does.
import io
import ./folders { Folder }
import ./login { Login }
import ./problems { Problem }
import ./recovery { settle }
import ./renewer

// Prints `signed out` while it still has the folder, so that no sign-in can come before that.
pub fn sign_out(path: Path) {
  claim never uses renewer.start
  claim before io.write_stdout(_) {
    last Folder.save(_, saved) returned _
      and saved.has_no_token()
      and saved.dropped_in_a_row == 0
      and Folder.remove_copies_of_tokens returned _
  }

  // As that's printed, the folder shows the sign-out to the jobs that began before it or during it.
  claim before io.write_stdout(_) {
    last Folder.login returned found
      and last Folder.save(_, saved) returned _
      and saved.sign_outs > found.sign_outs
      and saved.is_signing_out
  }

  // No reply is removed while the saved login may still need it.
  claim before Folder.remove_copies_of_tokens(_) {
    last Folder.save(_, saved) returned _ and saved.has_no_token()
  }

  claim if succeeds { io.write_stdout returned _ }

  var folder = Folder.open(path)
  var login = folder.login()

  // An attempt that's shown to be unsent mustn't go on counting as spent, or for the pace.
  _ = settle(edit folder, edit login)
  login.sign_out()
  folder.save(login)
  folder.remove_copies_of_tokens()
  io.write_stdout("signed out\n")

  // If this is lost, jobs are only asked to sign in without waiting for their turn.
  login.finish_sign_out()
  folder.save(login) catch _ {}
}

pub type Watch { sign_outs_at_start: Size }

// Call this before the job first waits. Fails if a sign-out is under way.
pub fn Watch.start(path: Path) -> Watch {
  login = folders.glance(path)
  if login.is_signing_out { fail Problem.no_renewal_token }
  Watch { sign_outs_at_start: login.sign_outs }
}

// Returns the locked folder, or none if `patience` runs out first. Either way, it fails if there
// has been a sign-out since the watch started.
pub fn Watch.open_folder(self, path: Path, patience: Duration) -> Folder? {
  folder = Folder.open(path, patience) catch Problem.busy {
    @check(folders.glance(path))
    return none
  }

  @check(folder.login())
  folder
}

fn Watch.check(self, login: Login) {
  if login.sign_outs == @sign_outs_at_start { return }
  fail if login.renewal is :missing {
    Problem.no_renewal_token
  } else {
    Problem.signed_out_meanwhile
  }
}
