// Runs the real main on a simulated machine. Most tests that do so are in tests/, by subject.
import exec
import server/scenarios { CommandResult, read_file, run_command, wait }
import ./market { FakeMarket, Market, reply }
import ./tests/helpers { gives, refuses, set_up_with, sign_in_with }

with scenarios, Market = FakeMarket {}

// A simulated process can't pass on its input, so here a launcher does its copier's work.
fn run_other(program: Str) -> u8 {
  if program == "/proc/self/exe" { copier.copy_input() } else { market.renewal_command() }
}

// Plays the scene in the folder `shop`, whose tokens are access-0 and renewal-0, with an hour left.
pub fn signed_in(scene: fn()) {
  scenarios.run(main, autostart: false, other_programs: name => run_other(name), () => {
    set_up_with("")
    sign_in_with(reply("0"))
    scene()
  })
}

test "a token is renewed only once it no longer covers the job" {
  signed_in(() => {
    wait(1m)
    expect run_command("shop get --for 58m") == gives("access-0")
    wait(58m)
    expect run_command("shop get --for 59m") == gives("access-1")
    wait(2h)
    expect run_command("shop get --for 1m") == gives("access-2")
    expect Market.spent == ["renewal-0", "renewal-1"]
  })
}

test "a job has to declare a length" {
  signed_in(() => {
    expect run_command("shop get {each("", "--for 0s", "--for=-1m")}").exit_code == 2
  })
}

test "a folder that's open to others is refused" {
  scenarios.run(main, autostart: false, files: [("open/notes", "")], () => {
    expect run_command("open get --for 1m") == refuses(:not_private)
  })
}

test "a folder has to be set up first" {
  scenarios.run(main, autostart: false, () => {
    expect run_command("shop sign-in", input: reply("0")) == refuses(:not_set_up)
    expect run_command("shop sign-out") == refuses(:not_set_up)
  })
}

test "setting up again keeps the login, and a missing command is refused" {
  signed_in(() => {
    expect run_command("shop setup --timeout 5s renew --verbose") == CommandResult {}
    expect read_file("shop/setup.json") is some(saved) and saved.contains(`["--verbose"]`)
    Exec.only_scripts = true
    expect run_command("shop setup missing") == refuses(:cannot_start)
    expect run_command("shop get --for 1m") == gives("access-0")
  })
}
