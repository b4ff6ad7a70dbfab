// These tests run the real main on a simulated machine.
import exec
import server/scenarios { CommandResult, read_file, run_command, wait, write_file }

with scenarios

const first_reply = `{"access_token":"access-0","refresh_token":"renewal-0","expires_in":3600}`

fn signed_in(scene: fn()) {
  scenarios.run(main, autostart: false, () => {
    expect run_command("shop setup renew") == CommandResult {}
    expect run_command("shop sign-in", input: first_reply) == CommandResult {}
    scene()
  })
}

fn gives(token: Str) -> CommandResult { CommandResult { stdout: "{token}\n" } }

fn refuses(problem: Problem) -> CommandResult {
  CommandResult { exit_code: problem.exit_code, stderr: "tokenshare: {problem.message}\n" }
}

test "a token is handed out only while it covers the job" {
  signed_in(() => {
    expect run_command("shop get --for 59m") == gives("access-0")
    wait(2m)
    expect run_command("shop get --for 59m") == refuses(:signed_out)
  })
}

test "a sign-in needs a renewal token" {
  signed_in(() => {
    input = each("", `{"access_token":"other","expires_in":60}`)
    expect run_command("shop sign-in", input: input) == refuses(:not_a_reply)
    expect run_command("shop get --for 1m") == gives("access-0")
  })
}

test "a job has to declare a length" {
  signed_in(() => {
    expect run_command("shop get {each("", "--for 0s", "--for=-1m")}").exit_code == 2
  })
}

test "a damaged login is reported, and left alone" {
  signed_in(() => {
    write_file("shop/login.json", "\{")
    expect run_command("shop get --for 1m") == refuses(:damaged)
    expect run_command("shop sign-in", input: first_reply) == refuses(:damaged)
    expect read_file("shop/login.json") == "\{"
  })
}

test "a folder that's open to others is refused" {
  scenarios.run(main, autostart: false, files: [("open/notes", "")], () => {
    expect run_command("open get --for 1m") == refuses(:not_private)
  })
}

test "a folder has to be set up first" {
  scenarios.run(main, autostart: false, () => {
    expect run_command("shop sign-in", input: first_reply) == refuses(:not_set_up)
  })
}

test "setting up again keeps the login, and a missing command is refused" {
  signed_in(() => {
    expect run_command("shop setup --timeout 5s renew --verbose") == CommandResult {}
    expect read_file("shop/setup.json") is some(saved) and saved.contains(`["--verbose"]`)
    Exec.only_scripts = true
    expect run_command("shop setup missing") == refuses(:cannot_start)
    expect run_command("shop get --for 1m") == gives("access-0")
  })
}
