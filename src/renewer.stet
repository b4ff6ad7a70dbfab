// The command that the owner supplies to renew the token.
import exec
import json { Json }
import system
import time
import ./problems { Problem }

// Any script may be the one that renews, so the command runs in the working folder and with the
// PATH that it was set up with.
pub data Setup {
  program: Text,
  arguments: List<Text>,
  working_folder: Text,
  search_path: Text?,
  timeout: time.Seconds,
}

pub Setup is Json { is_saved = true }

pub fn check_exists(setup: Setup) {
  exec.check_exists(command(setup), surroundings(setup)) catch _ { fail Problem.cannot_start }
}

fn command(setup: Setup) -> Command { exec.any_program(setup.program, setup.arguments) }

fn surroundings(setup: Setup) -> exec.Start {
  search_path = if setup.search_path is some(folders) {
    exec.any_env("PATH", folders)
  } else {
    exec.unset("PATH")
  }

  exec.Start { folder: system.any_path(setup.working_folder), settings: [search_path] }
}
