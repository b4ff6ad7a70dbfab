// tokenshare FOLDER COMMAND
//
// Reads the command line and standard input, and reports how the command ended.
import cli
import io
import system
import ./folders
import ./keeper
import ./problems { Problem }
import ./tokens

// Shares a rotating access token among scripts, and spends each renewal token once.
data Options {
  folder: cli.File,  // the private folder that holds the login
  action: Action,
}

type Action =
  | sign_in          // read the marketplace's token reply from standard input
  | get(JobOptions)  // print a token that lasts for a job

data JobOptions {
  length: Length,  // how long the job needs the token, such as 10m
}

type Length = Duration where it > 0s, "has to be longer than 0s"

Options is cli.Cli { folder as "FOLDER", action as "COMMAND" }
JobOptions is cli.Cli { length as "--for DURATION" }

fn sign_in(path: Path) {
  issued_at = Clock.now()
  :tokens(given) = tokens.parse_reply(io.read_stdin()) else fail Problem.not_a_reply
  if given.renewal is none { fail Problem.not_a_reply }
  folders.create(path)
  keeper.sign_in(path, given, issued_at)
}

fn perform(path: Path, action: Action) {
  match action {
    :sign_in => sign_in(path)
    :get(job) => io.write_stdout("{keeper.obtain(path, job.length)}\n")
  }
}

fn main() -> u8 {
  options = cli.read<Options>("tokenshare") catch e { return cli.report(e) }
  perform(options.folder.path(), options.action) catch e {
    return match e {
      Problem(problem) =>
        io.report(problem.exit_code, "tokenshare: {system.unquoted_line(problem.message)}")
      io.Error(error) => io.report(74, "tokenshare: {error}")
    }
  }

  0
}
