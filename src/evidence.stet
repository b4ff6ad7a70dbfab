// What to make of a renewal, from what it left behind.
import ./processes { Liveness }
import ./tokens { Reply, Tokens }

pub data Evidence {
  reply: Reply,          // What the renewal command has printed.
  command: Liveness,     // It counts as running while any process can print to the reply.
  is_overdue: Bool,      // The command's timeout has passed.
  was_taken_back: Bool,  // We got the whole token back out of the command's input.
}

pub type Verdict =
  | adopt(Tokens)
  | retry    // The renewal token is certainly unspent.
  | pending  // The command may yet answer.
  | overdue  // It's still running after its timeout.
  | lost     // The renewal token may have been spent, and there's nothing to show for it.

// None of the last three verdicts is saved, so a reply that comes late is still adopted.
pub fn Evidence.verdict(self) -> Verdict {
  // Tokens that reached the disk are never thrown away.
  claim if @reply is :tokens(tokens) { result == :adopt(tokens) }

  // A token is tried again only on evidence that it wasn't sent, and then it always is.
  claim (result is :retry)
    == (@reply is not :tokens(_) and (@was_taken_back or (@reply is :not_sent and @is_over())))

  // Nobody gives up on a command that may still answer in time.
  claim if result is :lost | :overdue { @command is :ended or @is_overdue }

  // Nor is a script kept waiting for a command that can't.
  claim if result is :pending { @command is not :ended and not @is_overdue }

  if @reply is :tokens(tokens) { return :adopt(tokens) }
  if @was_taken_back { return :retry }

  // Until the command has ended, it could still send the token after all.
  if @command is not :ended and not @is_overdue { return :pending }
  if @command is :running { return :overdue }
  if @reply is :not_sent { :retry } else { :lost }
}

// A command that can't be looked up is taken to run until its timeout.
spec fn Evidence.is_over(self) -> Bool {
  @command is :ended or (@command is :unknown and @is_overdue)
}
