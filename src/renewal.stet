// Runs one renewal, from starting the renewal command to acting on what it printed.
import clock
import sockets
import tasks
import ./evidence { Verdict }
import ./folders { Folder }
import ./login { AttemptId, Login }
import ./problems { Problem }
import ./recovery { settle }
import ./renewer { Running }
import ./rules { adds_no_hold }
import ./tokens { Token, fingerprint }

// How often to look for a reply that may still be coming after its command has exited.
const poll_interval = 200ms

// A message may send the reader to the log, so its copier gets this long to finish. It can't have
// longer, since it runs for as long as any process that the command has left behind.
const log_patience = 200ms

// The command is started before the token is marked as spent, so one that can't start costs
// nothing. It's given the token only once that mark is on the disk.
pub fn renew(edit folder: Folder, edit login: Login) -> Verdict? {
  claim if fails Problem { Running.send never called and identical(login, old login) }
  claim if fails Problem(problem) { problem is :cannot_start | :moved }

  // It leaves no hold, in memory or on the disk, that the login didn't have.
  claim if succeeds {
    adds_no_hold(login, old login)
      and last Folder.save(_, saved) returned _
      and adds_no_hold(saved, old login)
  }

  claim if fails Problem { Folder.save never called }

  // The token only counts as unread if the one that was sent came back out of the pipe.
  claim before settle(_, _, was_taken_back) {
    last Running.send(_, sent, _) returned _
      and last Running.take_back(_, sent) returned is_back
      and was_taken_back == is_back
  }

  // The command only gets the token if the path still led here once its copiers had their files.
  claim before Running.send(_, _, _) {
    after renewer.start(_, _, _) returned _ { Folder.check_unmoved returned _ }
  }

  id = folder.prepare_attempt()
  folder.check_unmoved()
  running = renewer.start(folder.setup, folder.reply_file(id), folder.log_file(id))
  folder.check_unmoved()
  token = without_interruption(() => hand_over(edit folder, edit login, id, running))
  prove login.access == old login.access
  wait_for_reply(folder, id, running)
  running.wait_for_log_copier(log_patience)
  settle(edit folder, edit login, was_taken_back: running.take_back(token))
}

fn hand_over(edit folder: Folder, edit login: Login, id: AttemptId, running: Running) -> Token {
  // The token wasn't on record as spent before, and is on the disk as spent when it's sent.
  claim before Running.send(_, sent, _) {
    not (old login).spent.has(fingerprint(sent))
      and last Folder.save(_, saved) returned _
      and saved.spent.has(fingerprint(sent))
  }

  // The attempt is on the disk too, dated from before the marketplace can have issued anything.
  claim before Running.send(_, sent, _) {
    last Folder.save(_, saved) returned _
      and saved.renewal is :sent(attempt)
      and attempt.id == id
      and attempt.token == sent
      and last Running.process returned command
      and attempt.command == command
      and last Folder.now returned now
      and attempt.started_at == now
  }

  claim login.access == old login.access
  claim Running.send.calls.size <= 1
  claim before Login.restore_unsent(_) { Running.send never called }

  token = login.spend(id, folder.now(), running.process())
  folder.save(login) catch e {
    // The mark may be visible though the save failed, and would cost a needless sign-in.
    login.restore_unsent()
    folder.save(login) catch _ {}
    fail e
  }

  running.send(token, folder.setup.timeout)
  token
}

// Puts off a signal until the work is done, so that Ctrl-C can't leave a token marked as spent
// that the command never got.
fn without_interruption<E>(work: fn() -> Token fails E) -> Token {
  sockets.receive_signals([:int, :term, :hup], signals => {
    token = work()
    if signals.next(wait: 0s) is some(signal) { Signals.exit_with_signal(signal) }
    token
  })
}

// A process that the command started may print the reply after the command has exited, as tee does.
// It may also stay for good, so tokens end the wait.
fn wait_for_reply(folder: Folder, id: AttemptId, running: Running) {
  start = Clock.monotonic()
  running.wait_for_exit(folder.setup.timeout)
  while clock.since(start) < folder.setup.timeout {
    // The copier usually ends at once. Some other process may have opened the file itself, though.
    is_copied = running.wait_for_reply_copier(poll_interval)
    if is_copied and not folder.is_reply_open(id) { break }
    if folder.read_reply(id) is :tokens(_) { break }
    _ = tasks.sleep(poll_interval)
  }
}
