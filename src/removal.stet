// Removes the files that we've made, and none of the seller's.
part of folders

// Removes every file that we've made that may have a token in it, apart from the login itself.
// They're gone from the disk when this returns.
pub fn Folder.remove_copies_of_tokens(self) {
  claim before Folder.remove_with_log(_, name) { is_reply_or_draft(name) }
  claim if succeeds {
    last io.Folder.list_names returned names and every name in names {
      not is_reply_or_draft(name) or Folder.remove_with_log(_, name) returned _
    }
  }

  for name in @files.list_names() {
    if is_reply_or_draft(name) { @remove_with_log(name) }
  }
}

// Removes a file, and the log beside it if it's a reply. A subfolder is left alone.
fn Folder.remove_with_log(self, name: Str) {
  // A log is only removed from beside its reply, and a subfolder never is.
  claim before io.Folder.remove(_, removed, is_durable) {
    is_durable
      and was_file(name)
      and was_file(removed)
      and (removed == name or log_beside(name) == removed)
  }

  // No crash can leave the log without its reply, where it would pass for the seller's.
  claim before io.Folder.remove(_, removed, _) {
    if removed == name and log_beside(name) is some(log) { is_cleared(log) }
  }

  claim if succeeds { is_cleared(name) }

  if not @has_file(name) { return }
  if log_beside(name) is some(log) and @has_file(log) { @files.remove(log) }
  @files.remove(name)
}

fn Folder.has_file(self, name: Str) -> Bool {
  @files.stat(name) is some(found) and found.kind is not :folder
}

// A log isn't one of these, since it's only known for ours by the reply beside it.
fn is_reply_or_draft(name: Str) -> Bool {
  claim if name == "login.json" or name == "setup.json" { not result }

  is_reply(name) or is_draft(name)
}

// A save that's killed leaves its draft of the login behind, and the next doesn't always remove it.
fn is_draft(name: Str) -> Bool {
  name.starts_with(".login.json.") and file_trees.is_unfinished(name)
}

test is_reply_or_draft {
  "renewal-612687016751310.reply"          => true
  "renewal-0.reply"                        => true
  "renewal-0.log"                          => false
  ".login.json.49b54b82f1ecb566.saving~"   => true
  ".login.json.49b54b82f1ecb566-2.saving~" => true
  "login.json"                             => false
  "setup.json"                             => false
  "renewal-notes.log"                      => false
  "renewal-01.log"                         => false
  "renewal-01.reply"                       => false
  "renewal-7.reply.bak"                    => false
  ".login.json.swp"                        => false
  ".notes.txt.49b54b82f1ecb566.saving~"    => false
}

spec fn was_file(name: Str) -> Bool {
  any io.Folder.stat(_, looked_up) returned some(found) {
    looked_up == name and found.kind is not :folder
  }
}

// The file has been removed, or there was no file of that name.
spec fn is_cleared(name: Str) -> Bool {
  io.Folder.remove(_, name, _) returned _ or any io.Folder.stat(_, looked_up) returned found {
    looked_up == name and (found is none or found?.kind == :folder)
  }
}
