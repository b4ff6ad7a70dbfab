// The private folder that holds a login. Commands take turns at it, by a lock that the system
// releases however they end.
import file_details
import io
import json
import unix
import ./login { Login }
import ./problems { Problem }
import ./renewer { Setup }

// The folder stays locked until this is dropped.
pub type Folder { path: Path, lock: io.Lock, pub readonly setup: Setup }

// Creates the folder if it's missing. A login that it already has is kept.
pub fn set_up(path: Path, setup: Setup) {
  io.make_private_folders(path)
  _lock = lock_private(path)
  io.save_private("{path}/setup.json", json.encode(setup))
}

pub fn Folder.open(path: Path) -> Folder {
  lock = lock_private(path)
  saved = read_if_present("{path}/setup.json") else fail Problem.not_set_up
  setup = json.decode_saved<Setup>(saved) catch _ { fail Problem.damaged }
  Folder { path, lock, setup }
}

pub fn Folder.load(self) -> Login {
  saved = read_if_present("{@path}/login.json") else return Login.new()
  json.decode_saved<Login>(saved) catch _ { fail Problem.damaged }
}

// The login is on the disk when this returns.
pub fn Folder.save(self, login: Login) { io.save_private("{@path}/login.json", json.encode(login)) }

// Whoever could write to the folder could also choose the command that we run.
fn lock_private(path: Path) -> io.Lock {
  details = file_details.metadata(path, follow: true) else fail Problem.not_set_up
  if details.user != Process.user() or (details.mode & 0o077) != 0 { fail Problem.not_private }
  io.lock("{path}/")
}

fn read_if_present(file: Path) -> List<u8>? {
  io.read(file) catch io.Error { reason: :missing, .. } { none }
}
