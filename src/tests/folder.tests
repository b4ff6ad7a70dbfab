// The folder has to be private and undamaged, and may come from an earlier version.
import file_details
import io
import server/scenarios { CommandResult, read_file, run_command, start_command, wait, write_file }
import /src/main { signed_in }
import /src/market { FakeMarket, Market, reply }
import /src/tokens
import ./helpers {
  at_each_file_operation, expect_pace, give_away, gives, lock_shop, refuses, set_up_stranger,
  set_up_with, swap_folders, without_lifetime,
}

with scenarios, Market = FakeMarket {}

test "a folder that can't be opened is refused" {
  signed_in(() => {
    file_details.chmod("shop", 0) catch _ { panic("the folder is ours") }
    expect run_command("shop get --for 1m") == refuses(:not_private)
  })
}

// Runs one of the commands that use a login, and expects it to be refused.
fn expect_not_private() {
  saved = read_file("shop/login.json")
  (command, input): (Text, Text) = each(
    ("get --for 1m", ""),
    ("run --for 1m job", ""),
    ("status", ""),
    ("rejected", "access-0"),
    ("sign-in", reply("fresh")),
    ("sign-out", ""),
  )
  expect run_command("shop {command}", input: input) == refuses(:not_private)
  expect read_file("shop/login.json") == saved
}

test "a folder that's another user's is refused, however private it is" {
  signed_in(() => {
    give_away("shop")
    expect_not_private()
  })
}

test "any one permission for others gets a folder refused" {
  signed_in(() => {
    file_details.chmod("shop", 0o700 | (1 << each(0..6))) catch _ { panic("the folder is ours") }
    expect_not_private()
  })
}

test "a stranger's folder isn't used if it's swapped in while a script waits for the lock" {
  signed_in(() => {
    set_up_stranger()
    lock = lock_shop()
    waiting = start_command("shop get --for 1m")
    wait(1s)
    swap_folders()
    _ = take lock
    expect waiting.wait_for_exit(1m) == 0 and waiting.stdout() == "access-0\n"
  })
}

// The simulator looks a child's output up by its path at each write, as Linux doesn't. So the
// renewal command here prints nothing, and test/renewal.sh moves the folder under one that does.
test "whenever a stranger's folder is swapped in, no command uses it or writes to it" {
  set_time_limit(120s)
  signed_in(() => {
    set_up_stranger()
    theirs = (read_file("other/login.json"), read_file("other/setup.json"))
    Market.behavior = :broken
    (command, input, usual): (Text, Text, CommandResult) = each(
      ("get --for 1m", "", gives("access-0")),
      ("get --for 1h", "", refuses(:not_sent)),
      ("rejected", "access-0", gives("dropped")),
      ("sign-in", reply("fresh"), CommandResult {}),
      ("sign-out", "", gives("signed out")),
    )
    (result, was_swapped) =
      at_each_file_operation(() => run_command("shop {command}", input: input), swap_folders)
    if not was_swapped { return }

    // Only a renewal needs the path again, and it may stop short for that reason.
    was_stopped = command == "get --for 1h" and result.stderr.contains("the folder was moved")
    expect result == usual or result == refuses(:not_private) or was_stopped
    expect (read_file("shop/login.json"), read_file("shop/setup.json")) == theirs
    expect (io.list_names("shop") catch _ { [] }) == ["login.json", "setup.json"]
  })
}

test "a damaged login is reported, and left alone" {
  signed_in(() => {
    write_file("shop/login.json", "\{")
    expect run_command("shop get --for 1m") == refuses(:damaged)
    expect run_command("shop sign-in", input: reply("0")) == refuses(:damaged)
    expect run_command("shop sign-out") == refuses(:damaged)
    expect read_file("shop/login.json") == "\{"
  })
}

test "a login that can't be read isn't taken for a new one" {
  signed_in(() => {
    wait(1h)
    expect run_command("shop get --for 1m") == gives("access-1")
    file_details.chmod("shop/login.json", 0o200) catch _ { panic("the file is ours") }
    expect run_command("shop sign-in", input: reply("0")).exit_code == 74
  })
}

test "a login whose next renewal token is on record as spent is refused" {
  signed_in(() => {
    saved = read_file("shop/login.json") else panic("the sign-in was saved")
    mark = tokens.fingerprint("renewal-0")
    write_file("shop/login.json", saved.replace(`"spent":[]`, "\"spent\":[\"{mark}\"]"))
    wait(1h)
    expect run_command("shop get --for 1m") == refuses(:damaged)
    expect Market.spent.is_empty()
  })
}

test "a token that an earlier version recorded as spent is still refused" {
  signed_in(() => {
    // This is the first half of the SHA-256 of "renewal-0".
    write_file(
      "shop/login.json",
      `{"clock":{"now":"2027-03-01T09:00:00Z","date":"2027-03-01T09:00:00Z","uptime":0},`
        + `"login":{"renewal":"missing","spent":["c4a7468079827ccec3f419b07b139243"]}}`,
    )
    expect run_command("shop sign-in", input: reply("0")) == refuses(:already_spent)
  })
}

test "a setup that an earlier version saved still works, and assumes no lifetime" {
  signed_in(() => {
    write_file(
      "shop/setup.json",
      `{"program":"renew","arguments":[],"working_folder":"/","timeout":60,"tokens_overlap":false}`,
    )
    wait(1h)
    expect run_command("shop get --for 1m") == gives("access-1")
    wait(1h)
    Market.behavior = :prints(without_lifetime("2"))
    expect run_command("shop get --for 1m") == refuses(:no_lifetime)
  })
}

test "a login that an earlier version saved can be paced" {
  signed_in(() => {
    write_file(
      "shop/login.json",
      `{"clock":{"now":"2027-03-01T09:00:00Z","date":"2027-03-01T09:00:00Z","uptime":0},`
        + `"login":{"renewal":{"ready":"renewal-0"},"spent":[]}}`,
    )
    set_up_with("--pace 5m")
    expect_pace(0)
    expect run_command("shop get --for 1m --wait 0s") == gives("access-1")
    expect_pace(300)
  })
}
