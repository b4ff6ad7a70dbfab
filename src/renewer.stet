// The command that the owner supplies to renew the token.
import exec
import json { Json }
import net
import system
import tasks
import time
import ./copier { Copier }
import ./pacing { Pace }
import ./problems { Problem }
import ./processes { Pid, ProcessId }
import ./tokens { Token }

// Any script may be the one that renews, so the command runs in the working folder and with the
// PATH that it was set up with.
pub data Setup {
  program: Text,
  arguments: List<Text>,
  working_folder: Text,
  search_path: Text?,
  timeout: time.Seconds,
  tokens_overlap: Bool,  // A renewal leaves the old access token working, so jobs needn't hold it.
  lifetime: time.Seconds? = none,  // How long a token lasts if its reply doesn't say.
  pace: Pace? = none,
}

pub Setup is Json { is_saved = true }

pub fn check_exists(setup: Setup) {
  exec.check_exists(command(setup), surroundings(setup)) catch _ { fail Problem.cannot_start }
}

// A renewal command that has started, the two ends of the pipe that it reads, and the copiers of
// its output.
pub type Running {
  child: exec.ChildId,
  reading_end: net.Conn,
  writing_end: net.Conn,
  reply: Copier,
  log: Copier,
}

// The command gets a session of its own and prints only to copiers. So it can finish its renewal
// even if we're killed, or our terminal is closed.
pub fn start(setup: Setup, reply_file: Path, log_file: Path) -> Running {
  reply = copier.start(reply_file)
  log = copier.start(log_file)
  :ok(reading_end, writing_end) = Exec.pipe() else fail Problem.cannot_start
  options = exec.Start {
    ..surroundings(setup),
    input: :conn(reading_end.id()),
    output: :conn(reply.input.id()),
    error: :conn(log.input.id()),
    group: :new_session,
  }

  :started(child) = exec.start_detached(command(setup), options) else fail Problem.cannot_start
  Net.close(reply.input)
  Net.close(log.input)
  Running { child, reading_end, writing_end, reply, log }
}

pub fn Running.process(self) -> ProcessId? { processes.identify(try Pid.of(Exec.pid(@child))) }

// Writes the token as the command's only line of input. A failed write may have delivered it all
// the same, so only the evidence says what came of it.
pub fn Running.send(self, token: Token, timeout: Duration) {
  claim before Net.write(_, written) { is_whole(written, token) }
  claim Net.write.calls.size == 1

  _ = tasks.limit_waits(timeout, () => Net.write(@writing_end, line(token)))
  Net.close(@writing_end)
}

// A command that overruns is left running, since killing it could only lose its reply.
pub fn Running.wait_for_exit(self, timeout: Duration) {
  _ = tasks.limit_waits(timeout, () => exec.wait_for_end(@child))
}

// Returns whether the copier has ended, and so has put all of the command's output in the reply.
pub fn Running.wait_for_reply_copier(self, timeout: Duration) -> Bool { @reply.wait(timeout) }

pub fn Running.wait_for_log_copier(self, timeout: Duration) { _ = @log.wait(timeout) }

// Empties the pipe, and returns whether the whole token was still in it. If so, the command never
// saw the token and now never can, so it's killed if it's still running.
pub fn Running.take_back(self, token: Token) -> Bool {
  // A command that took even one byte may have the token, and isn't killed.
  claim last Running.drain returned unread and result == is_whole(unread, token)
  claim before exec.stop(_, _, _) {
    last Running.drain returned unread and is_whole(unread, token)
  }

  if @drain() != line(token).bytes { return false }
  _ = exec.stop(@child, :kill, 0s)
  true
}

spec fn is_whole(unread: [u8], token: Token) -> Bool { unread == token.bytes + ['\n'] }

fn Running.drain(self) -> List<u8> {
  var unread = List<u8>()
  tasks.limit_waits(1s, () => {
    while Net.read(@reading_end, edit unread, 1 << 16) is :ok(_) {}
  })

  unread
}

fn line(token: Token) -> Text { "{token}\n" }

fn command(setup: Setup) -> Command { exec.any_program(setup.program, setup.arguments) }

fn surroundings(setup: Setup) -> exec.Start {
  search_path = if setup.search_path is some(folders) {
    exec.any_env("PATH", folders)
  } else {
    exec.unset("PATH")
  }

  exec.Start { folder: system.any_path(setup.working_folder), settings: [search_path] }
}
