// tokenshare FOLDER COMMAND
//
// Reads the command line and standard input, and reports how the helper ended. A helper is one run
// of this program.
import cli
import exec
import io
import system
import unix
import ./copier
import ./evidence
import ./folders
import ./holds
import ./jobs
import ./keeper
import ./login { Job }
import ./problems { Problem }
import ./processes { Pid }
import ./recovery
import ./renewal
import ./renewer
import ./rules
import ./sign_outs
import ./timeline
import ./tokens { Token }
import ./turns

// Whatever any helper saves has every spent token that it found in the folder.
claim before folders.Folder.save(folder, saved) { rules.remembers(saved, folder.login()) }

// Nor does it lose the renewal that the pace counts from.
claim before folders.Folder.save(folder, saved) { rules.keeps_pace(saved, folder.login()) }

// Only a sign-in can undo a sign-out.
claim before folders.Folder.save(folder, saved) {
  not folder.login().has_no_token() or saved.has_no_token() or login.Login.sign_in returned _
}

// Even that doesn't hide it from a job that was waiting.
claim before folders.Folder.save(folder, saved) { saved.sign_outs >= folder.login().sign_outs }

// No helper treats a token as unread unless it has just come back out of the pipe.
claim before recovery.settle(_, _, was_taken_back) {
  not was_taken_back or last renewer.Running.take_back returned true
}

// There's no way around the functions whose claims guard these steps.
claim never uses renewer.Running.send except [renewal.hand_over]
claim never uses login.Login.restore_unsent except [renewal.hand_over, recovery.settle]
claim never uses renewal.renew except [turns.take_turn]
claim never uses login.Login.next_step except [turns.choose_step]
claim never uses login.Login.release except [holds.release_finished]
claim never uses login.Login.spend except [renewal.hand_over]
claim never uses login.Login.reject except [keeper.reject]
claim never uses login.Login.sign_in except [sign_in]
claim never uses login.Login.sign_out except [sign_outs.sign_out]
claim never uses login.Login.finish_sign_out except [sign_outs.sign_out]
claim never uses login.Login.adopt except [recovery.settle]
claim never uses evidence.Evidence.verdict except [recovery.settle]
claim never uses io.Folder.remove except [folders.Folder.remove_with_log]
claim never uses jobs.obtain except [print_token, run_job]

// Every file and folder that's made is private, and files are only changed through the open folder.
claim before io.Folder.save(_, _, _, mode, _) { mode == 0o600 }

claim never uses files except [
  files.read,
  io.make_private_folders,
  io.Folder.open_to_edit,
  io.Folder.lock,
  io.Folder.save,
  io.Folder.remove,
  renewer.start,
  copier.launch,
  exec.replace,
]

// Shares a rotating access token among scripts, and spends each renewal token once.
data Options {
  folder: cli.File,  // the private folder that holds the login
  action: Action,
}

type Action =
  | setup(program: cli.Setting, arguments: cli.Rest, SetupOptions)  // name the renewal command
  | sign_in  // read the marketplace's token reply from standard input
  | sign_out  // forget the login and its tokens, and keep the setup
  | get(GetOptions)  // print a token that lasts for a job
  | run(program: cli.Setting, arguments: cli.Rest, RunOptions)  // run a job with $ACCESS_TOKEN
  | rejected  // report that the token on standard input was rejected
  | status  // describe the login, and exit with 77 if it needs a sign-in

data SetupOptions {
  timeout: Length = 1m,  // how long to wait for the renewal command
  overlap: Bool,         // old tokens still work after a renewal, so it needn't wait for jobs
  lifetime: Length?,     // how long a token lasts if its reply has no expires_in
  pace: Length?,         // the least time from the start of one renewal to the start of the next
}

data GetOptions {
  length: Length,   // how long the job needs the token, such as 10m
  wait: Patience?,  // give up after waiting this long for other scripts or the pace
  pid: Pid?,        // the job is over once this process ends or asks again
}

data RunOptions {
  length: Length,   // how long the job needs the token, such as 10m
  wait: Patience?,  // give up after waiting this long for other scripts or the pace
}

type Length = Duration where it > 0s, "has to be longer than 0s"
type Patience = Duration where it >= 0s, "can't be negative"

Options is cli.Cli { folder as "FOLDER", action as "COMMAND" }

SetupOptions is cli.Cli {
  timeout as "--timeout DURATION", lifetime as "--lifetime DURATION", pace as "--pace DURATION"
}

GetOptions is cli.Cli {
  length as "--for DURATION", wait as "--wait DURATION", pid as "--pid PID"
}

RunOptions is cli.Cli { length as "--for DURATION", wait as "--wait DURATION" }

data CannotRun { program: Text, reason: system.FsError }

fn set_up(path: Path, program: Str, arguments: [Text], options: SetupOptions) {
  setup = renewer.Setup {
    program,
    arguments,
    working_folder: io.real_path("."),
    search_path: Env.get("PATH").map(folders => "{folders}"),
    timeout: options.timeout,
    tokens_overlap: options.overlap,
    lifetime: options.lifetime,
    pace: options.pace,
  }

  renewer.check_exists(setup)
  folders.set_up(path, setup)
}

fn sign_in(path: Path) {
  // Both times are taken before the input is read, so a file that's rewritten can't seem newer.
  claim before io.read_stdin(_) { timeline.start called and input_modified called }
  claim before keeper.sign_in(_, _, started, modified) {
    timeline.start.calls.size == 1
      and timeline.start returned started
      and input_modified.calls.size == 1
      and input_modified returned modified
  }

  // In `curl … | tokenshare … sign-in`, the token may be issued at any time from now on.
  started = timeline.start()
  modified = input_modified()
  :tokens(given) = tokens.parse_reply(io.read_stdin()) else fail Problem.not_a_reply
  keeper.sign_in(path, given, started, modified)
}

// Returns when standard input was last modified, or none if it isn't a regular file.
fn input_modified() -> Moment? {
  // `stat_file` needs no /proc, but misses a file that's partly read or is open for writing too.
  stat = if Stdin.stat_file() is :ok(found) { found } else { try io.stat("/proc/self/fd/0") }
  if stat.kind is :file { stat.modified.moment() } else { none }
}

// The token was obtained for the job that the script declared.
spec fn is_token_for(token: Token, length: Duration, pid: Pid?) -> Bool {
  last jobs.obtain(_, job, _) returned token
    and job.length == length
    and job.process?.pid == pid
    and rules.may_hand_out(token, job)
}

fn obtain(path: Path, length: Duration, pid: Pid?, wait: Duration?) -> Token {
  claim if succeeds { is_token_for(result, length, pid) }

  var job = Job { length }
  if pid is some(number) {
    job.process = processes.identify(number) else fail Problem.no_such_process
  }

  jobs.obtain(path, job, wait else forever)
}

fn print_token(path: Path, options: GetOptions) {
  claim before io.write_stdout(printed) {
    last obtain returned token
      and printed == "{token}\n".bytes
      and is_token_for(token, options.length, options.pid)
  }

  io.write_stdout("{obtain(path, options.length, options.pid, options.wait)}\n")
}

// The job takes this process's place. So its signals and exit code need no passing on, and its
// hold ends just when it does.
fn run_job(path: Path, program: Str, arguments: [Text], options: RunOptions) {
  claim before exec.replace(_, _) {
    last exec.any_env("ACCESS_TOKEN", given) returned _
      and last obtain returned token
      and given == token
      and any Process.pid returned own { own > 0 and is_token_for(token, options.length, own) }
  }

  token = obtain(path, options.length, Process.pid(), options.wait)
  start = exec.Start { settings: [exec.any_env("ACCESS_TOKEN", token)], passes_inherited_fds: true }
  fail CannotRun { program, reason: exec.replace(exec.any_program(program, arguments), start) }
}

fn reject(path: Path) {
  input = io.read_stdin()
  line = input.utf8() else fail Problem.not_a_token
  token = Token.of(line.trim_suffix("\n").trim_suffix("\r")) else fail Problem.not_a_token
  match keeper.reject(path, token) {
    :dropped => io.write_stdout("dropped\n")
    :not_current => io.write_stdout("not current\n")
    :kept(time_left) => {
      io.write_stdout("kept\n")
      fail Problem.too_soon_to_drop(time_left)
    }
  }
}

fn print_status(path: Path) -> u8 {
  status = keeper.status(path)
  io.write_stdout(status.report())
  if status.needs_sign_in() { Problem.no_renewal_token.exit_code() } else { 0 }
}

// Returns the exit code.
fn perform(path: Path, action: Action) -> u8 {
  match action {
    :setup(program, arguments, options) => set_up(path, program.text(), arguments.texts(), options)
    :sign_in => sign_in(path)
    :sign_out => sign_outs.sign_out(path)
    :get(options) => print_token(path, options)
    :run(program, arguments, options) => run_job(path, program.text(), arguments.texts(), options)
    :rejected => reject(path)
    :status => return print_status(path)
  }

  0
}

fn main() -> u8 {
  if copier.run_if_asked() is some(code) { return code }
  options = cli.read<Options>("tokenshare") catch e { return cli.report(e) }
  perform(options.folder.path(), options.action) catch e {
    match e {
      Problem(problem) =>
        io.report(problem.exit_code(), "tokenshare: {system.unquoted_line(problem.message())}")
      CannotRun(job) => io.report(
        if job.reason is :missing { 127 } else { 126 },
        "tokenshare: can't run {job.program}: {job.reason}",
      )
      io.Error(error) => io.report(74, "tokenshare: {error}")
    }
  }
}
