// The private folder that holds a login. Helpers take turns at it, by a lock that the system
// releases however they end. It's opened once, so a helper keeps to the folder that it checked and
// locked, even if the path comes to lead elsewhere.
part renewal_files, removal

import file_details
import file_trees
import io
import json { Json }
import unix
import ./login { Access, AttemptId, Login }
import ./problems { Problem }
import ./renewer { Setup }
import ./timeline { Reading }
import ./tokens { Reply }

const private_mode = 0o600

// What login.json holds.
data Saved { clock: Reading, login: Login }
Saved is Json { is_saved = true }

// The folder stays locked until this is dropped.
pub type Folder {
  path: Path,
  files: io.Folder,
  lock: io.Lock,
  pub readonly setup: Setup,
  pub readonly stored_access: Access?,  // The token and its holds, as last read or saved.
  found: Login,
  clock: Reading,  // The latest reading.
}
  // The time never runs backward, even if the date is changed while the folder is open.
  claim every method { @clock.now >= old @clock.now }

  claim every method { @setup == old @setup }

// Creates the folder if it's missing. A login that it already has is kept.
pub fn set_up(path: Path, setup: Setup) {
  claim before io.Folder.save(written, _, _, _, _) { lock_private(written) returned _ }

  io.make_private_folders(path)
  files = look_up(path)
  _lock = lock_private(files, forever)
  files.save("setup.json", json.encode(setup), private_mode)
}

pub fn Folder.open(path: Path, patience: Duration = forever) -> Folder {
  // Nothing is read until the folder has been checked and locked.
  claim before io.Folder.read(source, _, _) { lock_private(source) returned _ }
  claim if succeeds { lock_private(result.files) returned _ }

  // The login is the one that was read, and only starts afresh if its file is missing.
  claim if succeeds {
    last read_if_present(_, "login.json") returned none
      or last json.decode_saved<Saved>(_) returned saved and identical(result.found, saved.login)
  }

  files = look_up(path)
  lock = lock_private(files, patience)
  setup = read_saved<Setup>(files, "setup.json") else fail Problem.not_set_up
  saved = read_saved<Saved>(files, "login.json")
    else Saved { clock: timeline.start(), login: Login.new() }
  stored_access = saved.login.access
  Folder { path, files, lock, setup, stored_access, found: saved.login, clock: saved.clock }
}

// Returns the login without waiting for a turn. It's whole, since a save replaces its file at once.
pub fn glance(path: Path) -> Login {
  claim before io.Folder.read(source, _, _) { is_private(source) }

  files = look_up(path)
  check_private(files)
  read_saved<Saved>(files, "login.json")?.login else Login.new()
}

// Returns the login as it was when the folder was opened.
pub fn Folder.login(self) -> Login { @found }

pub fn Folder.now(edit self) -> Moment {
  claim last Reading.current returned reading and result == reading.now and @clock == reading

  @clock = @clock.current()
  @clock.now
}

// The login is on the disk when this returns.
pub fn Folder.save(edit self, login: Login) {
  // What's written is this login, with a time that's no earlier than any that it was given.
  claim before io.Folder.save(_, _, contents, _, _) {
    last json.encode<Saved>(saved) returned text
      and contents == text.bytes
      and identical(saved.login, login)
      and saved.clock.now >= old @clock.now
  }

  claim if succeeds { io.Folder.save(durable: true) returned _ }

  @clock = @clock.current()
  @files.save("login.json", json.encode(Saved { clock: @clock, login }), private_mode)
  @stored_access = login.access
}

// Fails if the path no longer leads to this folder.
pub fn Folder.check_unmoved(self) {
  own = file_details.metadata_of(@files)
  found = file_details.metadata(@path, follow: true)
  if found?.device != own.device or found?.inode != own.inode { fail Problem.moved }
}

fn look_up(path: Path) -> io.Folder {
  io.Folder.open_to_edit(path) catch e {
    if e.reason is :missing { fail Problem.not_set_up }
    if e.reason is :denied { fail Problem.not_private }
    fail e
  }
}

fn lock_private(files: io.Folder, patience: Duration) -> io.Lock {
  claim before io.Folder.lock(locked, _, _) { is_private(locked) }
  claim before io.Folder.lock(_, _, is_shared) { not is_shared }
  claim if succeeds { last io.Folder.lock(files) returned _ }

  check_private(files)

  // One endless wait would log advice to kill the lock's holder, which may be in mid-renewal.
  var time_left = patience
  loop {
    wait = min(time_left, 1m)
    time_left -= wait
    return files.lock(wait) catch io.Error { reason: :busy, .. } {
      if time_left <= 0s { fail Problem.busy }
      continue
    }
  }
}

// Whoever could write to the folder could also choose the command that we run.
fn check_private(files: io.Folder) {
  details = file_details.metadata_of(files)
  if details.user != Process.user() or (details.mode & 0o077) != 0 { fail Problem.not_private }
}

// The folder is this user's, and nobody else has any access to it.
spec fn is_private(files: io.Folder) -> Bool {
  last file_details.metadata_of<io.Folder>(files) returned details
    and last Process.user returned user
    and details.user == user
    and details.mode % 0o100 == 0
}

fn read_saved<T: Json + Owned>(files: io.Folder, name: Str) -> T? {
  json.decode_saved<T>(try read_if_present(files, name)) catch json.Error(_) {
    fail Problem.damaged
  }
}

fn read_if_present(files: io.Folder, name: Str) -> List<u8>? {
  claim if succeeds and result is none {
    io.Folder.read(_, name, _) failed io.Error { reason: :missing, .. }
  }

  files.read(name) catch io.Error { reason: :missing, .. } { none }
}
