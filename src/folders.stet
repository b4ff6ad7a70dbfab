// The private folder that holds a login. Commands take turns at it, by a lock that the system
// releases however they end.
import file_details
import io
import json { Json }
import unix
import ./login { AttemptId, Login }
import ./problems { Problem }
import ./renewer { Setup }
import ./timeline { Reading }
import ./tokens { Reply }

// What login.json holds.
data Saved { clock: Reading, login: Login }
Saved is Json { is_saved = true }

// The folder stays locked until this is dropped.
pub type Folder {
  path: Path,
  lock: io.Lock,
  pub readonly setup: Setup,
  found: Login,
  clock: Reading,  // The latest reading.
}
  // The time never runs backward, even if the date is changed while the folder is open.
  claim every method { @clock.now >= old @clock.now }

// Creates the folder if it's missing. A login that it already has is kept.
pub fn set_up(path: Path, setup: Setup) {
  claim before io.save_private(_, _) { lock_private(path) returned _ }

  io.make_private_folders(path)
  _lock = lock_private(path, forever)
  io.save_private("{path}/setup.json", json.encode(setup))
}

pub fn Folder.open(path: Path, patience: Duration = forever) -> Folder {
  // Nothing is read until the folder has been checked and locked.
  claim before io.read(_, _) { lock_private(path) returned _ }
  claim if succeeds { lock_private(path) returned _ and result.path == path }

  lock = lock_private(path, patience)
  setup = read_saved<Setup>("{path}/setup.json") else fail Problem.not_set_up
  saved = read_saved<Saved>("{path}/login.json")
    else Saved { clock: timeline.start(), login: Login.new() }
  Folder { path, lock, setup, found: saved.login, clock: saved.clock }
}

// Returns the login as it was when the folder was opened.
pub fn Folder.login(self) -> Login { @found }

pub fn Folder.now(edit self) -> Moment {
  claim last Reading.current returned reading and result == reading.now and @clock == reading

  @clock = @clock.current()
  @clock.now
}

// The login is on the disk when this returns.
pub fn Folder.save(edit self, login: Login) {
  // What's written is this login, with a time that's no earlier than any that it was given.
  claim before io.save_private(_, contents) {
    last json.encode<Saved>(saved) returned text
      and contents == text.bytes
      and identical(saved.login, login)
      and saved.clock.now >= old @clock.now
  }

  claim if succeeds { io.save_private returned _ }

  @clock = @clock.current()
  io.save_private("{@path}/login.json", json.encode(Saved { clock: @clock, login }))
}

// A renewal command writes straight to its attempt's files, so what it prints outlives us.
pub fn Folder.reply_file(self, id: AttemptId) -> Path { "{@path}/renewal-{Int(id)}.reply" }
pub fn Folder.log_file(self, id: AttemptId) -> Path { "{@path}/renewal-{Int(id)}.log" }

// Makes the files for a new attempt, and removes those of earlier ones. The id is random, so that
// a command that's left over from another attempt can't supply this one's evidence.
pub fn Folder.prepare_attempt(self) -> AttemptId {
  earlier = io.list_names(@path).filter(name => is_evidence(name))
  id = AttemptId(Random.below(1 << 50))
  io.save_private(@reply_file(id), "")
  io.save_private(@log_file(id), "")
  for name in earlier { io.remove("{@path}/{name}", durable: false) }
  id
}

pub fn Folder.read_reply(self, id: AttemptId) -> Reply {
  // Nothing but what was read counts as a reply, so a missing file doesn't say "not sent".
  claim if succeeds and result is not :unclear {
    last io.read returned contents
      and last tokens.parse_reply(contents) returned reply
      and result == reply
  }

  tokens.parse_reply(read_if_present(@reply_file(id)) else return :unclear)
}

// Whoever could write to the folder could also choose the command that we run.
fn lock_private(path: Path, patience: Duration) -> io.Lock {
  claim before io.lock(_, _, _) { is_private(path) }
  claim before io.lock(_, _, is_shared) { not is_shared }
  claim if succeeds { last io.lock returned _ }

  details = file_details.metadata(path, follow: true) else fail Problem.not_set_up
  if details.user != Process.user() or (details.mode & 0o077) != 0 { fail Problem.not_private }

  // One endless wait would log advice to kill the lock's holder, which may be in mid-renewal.
  var time_left = patience
  loop {
    wait = min(time_left, 1m)
    time_left -= wait
    return io.lock("{path}/", wait) catch io.Error { reason: :busy, .. } {
      if time_left <= 0s { fail Problem.busy }
      continue
    }
  }
}

// The folder is this user's, and nobody else has any access to it.
spec fn is_private(path: Path) -> Bool {
  last file_details.metadata(path, true) returned some(details)
    and last Process.user returned user
    and details.user == user
    and details.mode % 0o100 == 0
}

fn read_saved<T: Json + Owned>(file: Path) -> T? {
  json.decode_saved<T>(try read_if_present(file)) catch json.Error(_) { fail Problem.damaged }
}

fn read_if_present(file: Path) -> List<u8>? {
  io.read(file) catch io.Error { reason: :missing, .. } { none }
}

fn is_evidence(name: Str) -> Bool {
  (number, extension) = (name.strip_prefix("renewal-") else return false).cut('.')
  number.to_u64() is not none and (extension == "reply" or extension == "log")
}
