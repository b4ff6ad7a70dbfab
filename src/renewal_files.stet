// Each attempt has two files, its reply and its log. Copiers fill them with the renewal command's
// output and errors, so what it prints outlives us.
part of folders

fn reply_name(id: AttemptId) -> Text { "renewal-{Int(id)}.reply" }
fn log_name(id: AttemptId) -> Text { "renewal-{Int(id)}.log" }

// A copier's file is opened by path as it starts, since a simulated child can't be given an open
// file. So call `check_unmoved` before and after starting the copiers.
pub fn Folder.reply_file(self, id: AttemptId) -> Path { "{@path}/{reply_name(id)}" }
pub fn Folder.log_file(self, id: AttemptId) -> Path { "{@path}/{log_name(id)}" }

fn is_reply(name: Str) -> Bool { attempt_of_reply(name) is not none }

// Returns the name of a reply's log, or none if this isn't the name of a reply.
fn log_beside(name: Str) -> Text? {
  claim result != "login.json" and result != "setup.json"

  log_name(try attempt_of_reply(name))
}

fn attempt_of_reply(name: Str) -> AttemptId? {
  (number, _) = (try name.strip_prefix("renewal-")).cut('.')
  id = AttemptId(try number.parse_digits(10))
  if name == reply_name(id) { id } else { none }
}

// Makes the files for a new attempt, and removes those of earlier ones. The id is random, so that
// a command that's left over from another attempt can't supply this one's evidence.
pub fn Folder.prepare_attempt(self) -> AttemptId {
  earlier = @files.list_names().filter(name => is_reply(name))
  id = AttemptId(Random.below(1 << 50))

  // The reply comes first, since a log without one is the seller's.
  @files.save(reply_name(id), "", private_mode)
  @files.save(log_name(id), "", private_mode)
  for name in earlier { @remove_with_log(name) }
  id
}

// Whether a process is known to have the reply open for writing. Unlike a pid, this shows the
// command's children too, and a command in another container.
pub fn Folder.is_reply_open(self, id: AttemptId) -> Bool {
  claim if succeeds {
    last io.Folder.is_open_for_writing returned is_open and result == (is_open == true)
  }

  @files.is_open_for_writing(reply_name(id)) == true
}

pub fn Folder.read_reply(self, id: AttemptId) -> Reply {
  // Nothing but what was read counts as a reply, so a missing file doesn't say "not sent".
  claim if succeeds and result is not :unclear {
    last io.Folder.read returned contents
      and last tokens.parse_reply(contents) returned reply
      and result == reply.assuming(@setup.lifetime)
  }

  // Nor is a reply that was read passed over.
  claim if succeeds and last tokens.parse_reply returned reply {
    result == reply.assuming(@setup.lifetime)
  }

  output = read_if_present(@files, reply_name(id)) else return :unclear
  tokens.parse_reply(output).assuming(@setup.lifetime)
}
