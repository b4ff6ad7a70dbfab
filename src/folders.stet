// The private folder that holds a login. Commands take turns at it, by a lock that the system
// releases however they end.
import file_details
import io
import json
import unix
import ./login { Login }
import ./problems { Problem }
import ./renewer { Setup }
import ./tokens { Reply }

// The folder stays locked until this is dropped.
pub type Folder { path: Path, lock: io.Lock, pub readonly setup: Setup }

// Creates the folder if it's missing. A login that it already has is kept.
pub fn set_up(path: Path, setup: Setup) {
  io.make_private_folders(path)
  _lock = lock_private(path)
  io.save_private("{path}/setup.json", json.encode(setup))
}

pub fn Folder.open(path: Path) -> Folder {
  lock = lock_private(path)
  saved = read_if_present("{path}/setup.json") else fail Problem.not_set_up
  setup = json.decode_saved<Setup>(saved) catch _ { fail Problem.damaged }
  Folder { path, lock, setup }
}

pub fn Folder.load(self) -> Login {
  saved = read_if_present("{@path}/login.json") else return Login.new()
  json.decode_saved<Login>(saved) catch _ { fail Problem.damaged }
}

// The login is on the disk when this returns.
pub fn Folder.save(self, login: Login) { io.save_private("{@path}/login.json", json.encode(login)) }

// The latest renewal command writes straight to these files, so what it prints outlives us.
pub fn Folder.reply_file(self) -> Path { "{@path}/reply.json" }
pub fn Folder.log_file(self) -> Path { "{@path}/renew.log" }

// Replaces both files rather than emptying them, so that an earlier command that's still running
// can't write to the new ones.
pub fn Folder.clear_evidence(self) {
  io.save_private(@reply_file(), "")
  io.save_private(@log_file(), "")
}

pub fn Folder.read_reply(self) -> Reply {
  tokens.parse_reply(read_if_present(@reply_file()) else return :unclear)
}

// Whoever could write to the folder could also choose the command that we run.
fn lock_private(path: Path) -> io.Lock {
  details = file_details.metadata(path, follow: true) else fail Problem.not_set_up
  if details.user != Process.user() or (details.mode & 0o077) != 0 { fail Problem.not_private }

  // An endless wait would log advice to kill the lock's holder, which may be in mid-renewal.
  loop {
    return io.lock("{path}/", 1m) catch io.Error { reason: :busy, .. } { continue }
  }
}

fn read_if_present(file: Path) -> List<u8>? {
  io.read(file) catch io.Error { reason: :missing, .. } { none }
}
