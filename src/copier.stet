// Carries a stream of the renewal command's output to a file, by way of a pipe. If the command had
// the file itself, it would wipe that each time that it opened /dev/stdout.
//
// The copier is another run of this program, in a session of its own, so it carries on if we're
// killed. It has the file open for as long as any process can print to the pipe.
import exec
import io
import net
import tasks
import unix
import ./problems { Problem }

// A copier is started by way of a launcher, which exits at once. Otherwise it would be the child of
// the job that takes our place, and a job that waits for all of its children would wait for it too.
const launcher_flag = "--launch-copier"
const copier_flag = "--be-copier"

// What a copier first says. No message from one that fails to start can be taken for this.
const ready: [u8] = [0]

pub type Copier {
  pub readonly input: net.Conn,  // The end of the pipe to print to.
  reports: net.Conn,             // Its standard error, which closes when it ends.
  launcher: exec.ChildId,
}

// Returns once the copier is running, so that no token is spent on a reply that can't be kept.
pub fn start(file: Path) -> Copier {
  :ok(printed, input) = Exec.pipe() else fail Problem.cannot_start
  :ok(reports, error) = Exec.pipe() else fail Problem.cannot_start
  options = exec.Start {
    input: :conn(printed.id()),
    output: :file(file, :append),
    error: :conn(error.id()),
    group: :new_session,
  }

  :started(launcher) =
    exec.start_detached(this_program(launcher_flag), options) else fail Problem.cannot_start
  Net.close(error)
  var said = List<u8>()
  _ = Net.read(reports, edit said, 1)
  if said != ready { fail Problem.cannot_start }
  Copier { input, reports, launcher }
}

// Returns whether the copier has ended, which it does once the pipe is closed and empty.
pub fn Copier.wait(self, timeout: Duration) -> Bool {
  var said = List<u8>()
  tasks.limit_waits(timeout, () => {
    _ = exec.wait_for_end(@launcher)
    Net.read(@reports, edit said, 1 << 16) is :closed
  })
}

// Returns the exit code, or none if this run of the program is neither a launcher nor a copier.
pub fn run_if_asked() -> u8? {
  [flag] = Env.args() else return none
  if flag == launcher_flag { return launch() }
  if flag == copier_flag { return copy_input() }
  none
}

fn launch() -> u8 {
  // It opens no file, and only passes on the streams that it was given.
  claim never uses files except [exec.start_detached]
  claim before exec.start_detached(_, given) {
    given.input is :inherit and given.output is :inherit and given.error is :inherit
  }

  options = exec.Start { input: :inherit, output: :inherit, error: :inherit, group: :new_session }
  if exec.start_detached(this_program(copier_flag), options) is :started(_) { 0 } else { 1 }
}

pub fn copy_input() -> u8 {
  if Stderr.write(ready) is not :done { return 1 }
  while (io.read_stdin_chunk() catch _ { return 1 }) is some(chunk) {
    // Giving up on a full disk would kill the command as it next printed, with the token spent.
    io.write_stdout(chunk) catch _ {}
  }

  0
}

fn this_program(flag: Str) -> Command { exec.any_program("/proc/self/exe", [flag]) }
