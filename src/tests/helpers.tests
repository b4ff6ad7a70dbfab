// What the tests of several subjects share: the answers to expect, and the steps that set a scene.
import file_details
import io
import json
import sim
import unix
import server/scenarios {
  CommandResult, HostProcess, count_files_containing, power_loss, read_file, run_command,
  start_command, wait,
}
import /src/market { FakeMarket, Market, reply }
import /src/problems { Problem }

with scenarios, Market = FakeMarket {}

pub fn gives(token: Str) -> CommandResult { CommandResult { stdout: "{token}\n" } }

pub fn gives_and_warns(token: Str) -> CommandResult {
  CommandResult {
    ..gives(token),
    stderr: "tokenshare: sign in again soon: this token can't be renewed\n",
  }
}

pub fn refuses(problem: Problem) -> CommandResult {
  CommandResult { exit_code: problem.exit_code(), stderr: "tokenshare: {problem.message()}\n" }
}

pub fn too_soon(seconds: Int) -> CommandResult {
  CommandResult {
    exit_code: 75,
    stderr: "tokenshare: try again: --pace allows the next renewal in {seconds}s\n",
  }
}

pub fn kept(seconds: Int) -> CommandResult {
  CommandResult {
    exit_code: 75,
    stdout: "kept\n",
    stderr: "tokenshare: --pace keeps this token: a complaint would drop it in {seconds}s\n",
  }
}

pub fn without_lifetime(name: Str) -> Text { reply(name).replace(`,"expires_in":3600`, "") }

pub fn set_up_with(options: Str, folder: Str = "shop") {
  expect run_command("{folder} setup {options} renew") == CommandResult {}
}

pub fn sign_in_with(input: Str, folder: Str = "shop") {
  expect run_command("{folder} sign-in", input: input) == CommandResult {}
}

pub fn end_login() { expect run_command("shop sign-out") == gives("signed out") }

pub fn complain(token: Str) -> CommandResult { run_command("shop rejected", input: token) }

pub fn expect_status(access: Str, renewal: Str, exit_code: Int = 0) {
  expect run_command("shop status")
    == CommandResult { exit_code, stdout: "access token: {access}\nrenewal: {renewal}\n" }
}

// The token was issued within the last second.
pub fn expect_lifetime(seconds: Int?) {
  access = if seconds is some(whole) { "valid for {whole - 1}s" } else { "none" }
  expect run_command("shop status").stdout.starts_with("access token: {access}")
}

pub fn expect_pace(seconds: Int, dropped: Int = 0) {
  expect run_command("shop status").stdout.lines()[2..]
    == ["pace: next renewal in {seconds}s, {dropped} dropped in a row"]
}

pub fn expect_signed_out() {
  expect run_command("shop get --for 1m") == refuses(:no_renewal_token)
  expect_status("none", "none, sign in again", exit_code: 77)
}

// This includes what a power cut would bring back. Names are searched too, so the quotes keep an
// attempt's random id from passing for a token, as in the empty draft of renewal-123.log.
pub fn expect_no_token_in_files() {
  for token in ["access-0", "renewal-0", "access-1", "renewal-1", "access-2", "renewal-2"] {
    expect count_files_containing("\"{token}\"") == 0
  }
}

// What a sign-out has done has to outlast a power cut.
pub fn expect_nothing_left() {
  expect_no_token_in_files()
  power_loss()
  expect_signed_out()
  expect run_command("shop sign-in", input: reply("0")) == refuses(:already_spent)
}

// Checks what a script finds after some failure: a working login, or else a request to sign in that
// a sign-in settles. The marketplace itself checks that no token comes twice.
pub fn expect_recovery(may_lose_login: Bool) {
  wait(3h)
  result = run_command("shop get --for 1m")
  if may_lose_login and result == refuses(:renewal_lost) {
    sign_in_with(reply("fresh"))
    expect run_command("shop get --for 1m") == gives("access-fresh")
  } else {
    expect result == gives("access-{Market.spent.size}")
  }
}

// Makes the first renewal, and then sets the pace. Its token has an hour left, and no hold.
pub fn renew_under(options: Str) {
  wait(1h)
  expect run_command("shop get --for 1us") == gives("access-1")
  set_up_with(options)
}

// Starts a renewal, and kills the helper a second later. The renewal command runs on.
pub fn kill_during_renewal(conduct: market.Conduct) {
  wait(1h)
  Market.behavior = conduct
  helper = start_command("shop get --for 1m")
  wait(1s)
  helper.signal(:kill)
  Market.behavior = :normal
}

// Returns the id of the renewal that's under way, and the pid of its command.
pub fn saved_attempt() -> (Int, Int) {
  saved = json.parse(read_file("shop/login.json") else "") catch _ { panic("the login is JSON") }
  attempt = saved.root().at("login").at("renewal").at("sent")
  (some(id), some(pid)) = (attempt.at("id").as_int(), attempt.at("command").at("pid").as_int())
    else panic("a renewal is under way")
  (id, pid)
}

// With half an hour left on the token, one job holds it for ten minutes, and another waits to
// renew.
pub fn start_waiter() -> HostProcess {
  wait(30m)
  expect run_command("shop get --for 10m") == gives("access-0")
  waiter = start_command("shop get --for 45m")
  wait(1s)
  waiter
}

// The token has 30 minutes left and the pace has 10, and a job is waiting to renew.
pub fn start_paced_waiter(options: Str = "") -> HostProcess {
  renew_under("--pace 40m {options}")
  wait(30m)
  waiter = start_command("shop get --for 45m")
  wait(1s)
  waiter
}

// Lists a process for the commands that follow. A new process 1 puts them in another container.
pub fn list_process(pid: Int, start_time: Int) {
  Machine.processes[pid] = unix.ProcessInfo { name: "job", parent: 0, memory: none, start_time }
}

pub fn lock_shop() -> io.Lock {
  io.lock("shop/") catch _ { panic("helpers let go between turns") }
}

// With the lock held here, the helper can't be stopped in the middle of a turn.
pub fn suspend(helper: HostProcess) {
  lock = lock_shop()
  helper.signal(:stop)
  _ = take lock
}

pub fn give_away(folder: Path) {
  file_details.chown(folder, user: 1000, group: none) catch _ { panic("root can give it away") }
}

// Makes a second login, `other`, which is another user's.
pub fn set_up_stranger() {
  set_up_with("", folder: "other")
  sign_in_with(reply("other"), folder: "other")
  give_away("other")
}

pub fn swap_folders() {
  expect io.swap("shop", "other", durable: false) catch _ { false }
}

// More than the file operations of a `get` that renews.
pub const last_operation = 70

// The test is run once for each file operation of `work`, with `interrupt` just before that one.
// Returns the work's result, and whether it got that far. Work that polls has no last operation.
pub fn at_each_file_operation<A>(
  work: concurrent fn() -> A,
  interrupt: concurrent fn(),
  polls: Bool = false,
) -> (A, Bool) {
  operation = each(1..=last_operation)
  (result, interrupted) = sim.pause_at_file_operation(operation, 1s, work, _ => interrupt())

  // So no operation was left out.
  if operation == last_operation and not polls { expect interrupted is none }
  (result, interrupted is not none)
}

// Does the same to a helper that has been started, and waits for it to end.
pub fn interrupt_anywhere(helper: HostProcess, interrupt: concurrent fn()) {
  _ = at_each_file_operation(() => helper.wait_for_exit(1m), interrupt)
}
