// The private folder that holds a login. Commands take turns at it, by a lock that the system
// releases however they end.
import file_details
import io
import json
import unix
import ./login { Login }
import ./problems { Problem }

// The folder stays locked until this is dropped.
pub type Folder { path: Path, lock: io.Lock }

pub fn create(path: Path) { io.make_private_folders(path) }

pub fn Folder.open(path: Path) -> Folder {
  details = file_details.metadata(path, follow: true) else fail io.error(path, :missing)
  if details.user != Process.user() or (details.mode & 0o077) != 0 { fail Problem.not_private }
  Folder { path, lock: io.lock("{path}/") }
}

pub fn Folder.load(self) -> Login {
  saved = io.read("{@path}/login.json") catch io.Error { reason: :missing, .. } {
    return Login.new()
  }

  json.decode_saved<Login>(saved) catch _ { fail Problem.damaged }
}

// The login is on the disk when this returns.
pub fn Folder.save(self, login: Login) { io.save_private("{@path}/login.json", json.encode(login)) }
