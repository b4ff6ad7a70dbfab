// The private folder that holds a login. Commands take turns at it, by a lock that the system
// releases however they end. It's opened once, so a command keeps to the folder that it checked and
// locked, even if the path comes to lead elsewhere.
import file_details
import file_trees
import io
import json { Json }
import unix
import ./login { Access, AttemptId, Login }
import ./problems { Problem }
import ./renewer { Setup }
import ./timeline { Reading }
import ./tokens { Reply }

const private_mode = 0o600

// What login.json holds.
data Saved { clock: Reading, login: Login }
Saved is Json { is_saved = true }

// The folder stays locked until this is dropped.
pub type Folder {
  path: Path,
  files: io.Folder,
  lock: io.Lock,
  pub readonly setup: Setup,
  pub readonly stored_access: Access?,  // The token and its holds, as last read or saved.
  found: Login,
  clock: Reading,  // The latest reading.
}
  // The time never runs backward, even if the date is changed while the folder is open.
  claim every method { @clock.now >= old @clock.now }

  claim every method { @setup == old @setup }

// Creates the folder if it's missing. A login that it already has is kept.
pub fn set_up(path: Path, setup: Setup) {
  claim before io.Folder.save(written, _, _, _, _) { lock_private(written) returned _ }

  io.make_private_folders(path)
  files = look_up(path)
  _lock = lock_private(files, forever)
  files.save("setup.json", json.encode(setup), private_mode)
}

pub fn Folder.open(path: Path, patience: Duration = forever) -> Folder {
  // Nothing is read until the folder has been checked and locked.
  claim before io.Folder.read(source, _, _) { lock_private(source) returned _ }
  claim if succeeds { lock_private(result.files) returned _ }

  // The login is the one that was read, and only starts afresh if its file is missing.
  claim if succeeds {
    last read_if_present(_, "login.json") returned none
      or last json.decode_saved<Saved>(_) returned saved and identical(result.found, saved.login)
  }

  files = look_up(path)
  lock = lock_private(files, patience)
  setup = read_saved<Setup>(files, "setup.json") else fail Problem.not_set_up
  saved = read_saved<Saved>(files, "login.json")
    else Saved { clock: timeline.start(), login: Login.new() }
  stored_access = saved.login.access
  Folder { path, files, lock, setup, stored_access, found: saved.login, clock: saved.clock }
}

// Returns the login without waiting for a turn. It's whole, since a save replaces its file at once.
pub fn glance(path: Path) -> Login {
  claim before io.Folder.read(source, _, _) { is_private(source) }

  files = look_up(path)
  check_private(files)
  read_saved<Saved>(files, "login.json")?.login else Login.new()
}

// Returns the login as it was when the folder was opened.
pub fn Folder.login(self) -> Login { @found }

pub fn Folder.now(edit self) -> Moment {
  claim last Reading.current returned reading and result == reading.now and @clock == reading

  @clock = @clock.current()
  @clock.now
}

// The login is on the disk when this returns.
pub fn Folder.save(edit self, login: Login) {
  // What's written is this login, with a time that's no earlier than any that it was given.
  claim before io.Folder.save(_, _, contents, _, _) {
    last json.encode<Saved>(saved) returned text
      and contents == text.bytes
      and identical(saved.login, login)
      and saved.clock.now >= old @clock.now
  }

  claim if succeeds { io.Folder.save(durable: true) returned _ }

  @clock = @clock.current()
  @files.save("login.json", json.encode(Saved { clock: @clock, login }), private_mode)
  @stored_access = login.access
}

// A renewal command's output goes to its attempt's files, so what it prints outlives us.
fn reply_name(id: AttemptId) -> Text { "renewal-{Int(id)}.reply" }
fn log_name(id: AttemptId) -> Text { "renewal-{Int(id)}.log" }

// The command's output is opened by path, since a simulated child can't be given an open file. So
// call `check_unmoved` before and after its start.
pub fn Folder.reply_file(self, id: AttemptId) -> Path { "{@path}/{reply_name(id)}" }
pub fn Folder.log_file(self, id: AttemptId) -> Path { "{@path}/{log_name(id)}" }

// Fails if the path no longer leads to this folder.
pub fn Folder.check_unmoved(self) {
  own = file_details.metadata_of(@files)
  found = file_details.metadata(@path, follow: true)
  if found?.device != own.device or found?.inode != own.inode { fail Problem.moved }
}

// Makes the files for a new attempt, and removes those of earlier ones. The id is random, so that
// a command that's left over from another attempt can't supply this one's evidence.
pub fn Folder.prepare_attempt(self) -> AttemptId {
  earlier = @files.list_names().filter(name => log_beside(name) is not none)
  id = AttemptId(Random.below(1 << 50))

  // The reply comes first, since a log without one is the seller's.
  @files.save(reply_name(id), "", private_mode)
  @files.save(log_name(id), "", private_mode)
  for name in earlier { @remove_leftover(name) }
  id
}

// Removes every file that we've made that may have a token in it, apart from the login itself.
// They're gone from the disk when this returns.
pub fn Folder.remove_leftovers(self) {
  claim before Folder.remove_leftover(_, name) { is_leftover(name) }
  claim if succeeds {
    last io.Folder.list_names returned names and every name in names {
      not is_leftover(name) or Folder.remove_leftover(_, name) returned _
    }
  }

  for name in @files.list_names() {
    if is_leftover(name) { @remove_leftover(name) }
  }
}

// Removes a draft, or a reply along with its log, unless it's a subfolder.
fn Folder.remove_leftover(self, name: Str) {
  // A log is only removed from beside its reply, and a subfolder never is.
  claim before io.Folder.remove(_, removed, is_durable) {
    is_durable
      and was_file(name)
      and was_file(removed)
      and (removed == name or log_beside(name) == removed)
  }

  // No crash can leave the log without its reply, where it would pass for the seller's.
  claim before io.Folder.remove(_, removed, _) {
    if removed == name and log_beside(name) is some(log) { is_cleared(log) }
  }

  claim if succeeds { is_cleared(name) }

  if not @has_file(name) { return }
  if log_beside(name) is some(log) and @has_file(log) { @files.remove(log) }
  @files.remove(name)
}

fn Folder.has_file(self, name: Str) -> Bool {
  @files.stat(name) is some(found) and found.kind is not :folder
}

spec fn was_file(name: Str) -> Bool {
  any io.Folder.stat(_, looked_up) returned some(found) {
    looked_up == name and found.kind is not :folder
  }
}

// The file has been removed, or there was no file of that name.
spec fn is_cleared(name: Str) -> Bool {
  io.Folder.remove(_, name, _) returned _ or any io.Folder.stat(_, looked_up) returned found {
    looked_up == name and (found is none or found?.kind == :folder)
  }
}

// Whether a process is known to have the reply open for writing. Unlike a pid, this shows the
// command's children too, and a command in another container.
pub fn Folder.is_reply_open(self, id: AttemptId) -> Bool {
  claim if succeeds {
    last io.Folder.is_open_for_writing returned is_open and result == (is_open == true)
  }

  @files.is_open_for_writing(reply_name(id)) == true
}

pub fn Folder.read_reply(self, id: AttemptId) -> Reply {
  // Nothing but what was read counts as a reply, so a missing file doesn't say "not sent".
  claim if succeeds and result is not :unclear {
    last io.Folder.read returned contents
      and last tokens.parse_reply(contents) returned reply
      and result == reply.assuming(@setup.lifetime)
  }

  // Nor is a reply that was read passed over.
  claim if succeeds and last tokens.parse_reply returned reply {
    result == reply.assuming(@setup.lifetime)
  }

  output = read_if_present(@files, reply_name(id)) else return :unclear
  tokens.parse_reply(output).assuming(@setup.lifetime)
}

fn look_up(path: Path) -> io.Folder {
  io.Folder.open_to_edit(path) catch e {
    if e.reason is :missing { fail Problem.not_set_up }
    if e.reason is :denied { fail Problem.not_private }
    fail e
  }
}

fn lock_private(files: io.Folder, patience: Duration) -> io.Lock {
  claim before io.Folder.lock(locked, _, _) { is_private(locked) }
  claim before io.Folder.lock(_, _, is_shared) { not is_shared }
  claim if succeeds { last io.Folder.lock(files) returned _ }

  check_private(files)

  // One endless wait would log advice to kill the lock's holder, which may be in mid-renewal.
  var time_left = patience
  loop {
    wait = min(time_left, 1m)
    time_left -= wait
    return files.lock(wait) catch io.Error { reason: :busy, .. } {
      if time_left <= 0s { fail Problem.busy }
      continue
    }
  }
}

// Whoever could write to the folder could also choose the command that we run.
fn check_private(files: io.Folder) {
  details = file_details.metadata_of(files)
  if details.user != Process.user() or (details.mode & 0o077) != 0 { fail Problem.not_private }
}

// The folder is this user's, and nobody else has any access to it.
spec fn is_private(files: io.Folder) -> Bool {
  last file_details.metadata_of<io.Folder>(files) returned details
    and last Process.user returned user
    and details.user == user
    and details.mode % 0o100 == 0
}

fn read_saved<T: Json + Owned>(files: io.Folder, name: Str) -> T? {
  json.decode_saved<T>(try read_if_present(files, name)) catch json.Error(_) {
    fail Problem.damaged
  }
}

fn read_if_present(files: io.Folder, name: Str) -> List<u8>? {
  claim if succeeds and result is none {
    io.Folder.read(_, name, _) failed io.Error { reason: :missing, .. }
  }

  files.read(name) catch io.Error { reason: :missing, .. } { none }
}

// A save that's killed leaves its draft of the login behind, and the next doesn't always remove it.
fn is_leftover(name: Str) -> Bool {
  claim if name == "login.json" or name == "setup.json" { not result }

  log_beside(name) is not none
    or (name.starts_with(".login.json.") and file_trees.is_unfinished(name))
}

// Returns the name of a reply's log, or none if this isn't the name of a reply.
fn log_beside(name: Str) -> Text? {
  claim result != "login.json" and result != "setup.json"

  (number, _) = (try name.strip_prefix("renewal-")).cut('.')
  id = AttemptId(try number.parse_digits(10))
  if name == reply_name(id) { log_name(id) } else { none }
}

test is_leftover {
  "renewal-612687016751310.reply"          => true
  "renewal-0.reply"                        => true
  "renewal-0.log"                          => false
  ".login.json.49b54b82f1ecb566.saving~"   => true
  ".login.json.49b54b82f1ecb566-2.saving~" => true
  "login.json"                             => false
  "setup.json"                             => false
  "renewal-notes.log"                      => false
  "renewal-01.log"                         => false
  "renewal-01.reply"                       => false
  "renewal-7.reply.bak"                    => false
  ".login.json.swp"                        => false
  ".notes.txt.49b54b82f1ecb566.saving~"    => false
}
