// Finds out what came of a renewal. A helper does this as it takes the folder, in case the one that
// renewed has died, and again after a renewal of its own.
import io
import ./evidence { Evidence, Verdict }
import ./folders { Folder }
import ./login { Attempt, Login, has_adopted }
import ./processes { ProcessId }
import ./rules { adds_no_hold, remembers }

// Acts on the evidence of a renewal that's under way, whoever began it. Returns none if there's no
// such renewal.
pub fn settle(edit folder: Folder, edit login: Login, was_taken_back: Bool = false) -> Verdict? {
  claim before Login.restore_unsent(_) { last Evidence.verdict returned :retry }

  // The reply is read last, so that it's complete if the command is seen to have ended.
  claim before ProcessId.liveness(_) { Folder.read_reply never called }
  claim before Folder.is_reply_open(_, _) { Folder.read_reply never called }
  claim before Folder.now(_) { Folder.read_reply never called }

  // A renewal is still running unless the system has been asked who can print its reply, and
  // hasn't found anyone.
  claim before Evidence.verdict(evidence) {
    evidence.command is :running
      or (last io.Folder.is_open_for_writing returned is_open and is_open != true)
  }

  // The verdict is on this attempt's own evidence.
  claim before Evidence.verdict(evidence) {
    old login.renewal is :sent(attempt)
      and was_observed(evidence, attempt, old folder.setup.timeout)
      and evidence.was_taken_back == was_taken_back
  }

  claim if succeeds { (result is none) == (old login.renewal is not :sent(_)) }
  claim if succeeds and result is some(verdict) { last Evidence.verdict returned verdict }

  // A verdict that ends the attempt is acted on and saved. No other changes anything.
  claim if succeeds {
    if result is some(:adopt(_) | :retry) {
      last Folder.save(_, saved) returned _ and identical(saved, login)
    } else {
      identical(login, old login)
    }
  }

  claim if succeeds and old login.renewal is :sent(attempt) {
    match result {
      some(:adopt(tokens)) => has_adopted(login, attempt, tokens)
      some(:retry) => login.renewal == :ready(attempt.token)
      else => true
    }
  }

  claim Login.adopt called or login.access == old login.access
  claim adds_no_hold(login, old login)
  claim before Folder.save(_, saved) { remembers(saved, old login) }

  :sent(attempt) = copy login.renewal else return none
  process = attempt.command?.liveness() else :ended
  command = if folder.is_reply_open(attempt.id) { :running } else { process }
  is_overdue = folder.now() - attempt.started_at >= folder.setup.timeout
  verdict =
    Evidence { reply: folder.read_reply(attempt.id), command, is_overdue, was_taken_back }.verdict()
  match verdict {
    :adopt(tokens) => login.adopt(attempt, tokens)
    :retry => login.restore_unsent()
    :pending | :overdue | :lost => return verdict
  }

  folder.save(login)
  verdict
}

spec fn was_observed(evidence: Evidence, attempt: Attempt, timeout: Duration) -> Bool {
  last Folder.read_reply(_, id) returned reply
    and id == attempt.id
    and evidence.reply == reply
    and last Folder.now returned now
    and evidence.is_overdue == (now - attempt.started_at >= timeout)
    and last Folder.is_reply_open(_, attempt.id) returned is_open
    and if is_open {
      evidence.command is :running
    } else if attempt.command is some(command) {
      last ProcessId.liveness(command) returned seen and evidence.command == seen
    } else {
      evidence.command is :ended
    }
}
