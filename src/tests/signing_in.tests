// Which replies a sign-in takes, and how long their tokens last.
import server/scenarios { move_clock, run_command, start_command, wait, write_file }
import /src/main { signed_in }
import /src/market { FakeMarket, Market, reply }
import ./helpers { expect_lifetime, gives, kill_during_renewal, refuses, sign_in_with }

with scenarios, Market = FakeMarket {}

test "a sign-in needs a renewal token" {
  signed_in(() => {
    input = each("", `{"access_token":"other","expires_in":60}`)
    expect run_command("shop sign-in", input: input) == refuses(:not_a_reply)
    expect run_command("shop get --for 1m") == gives("access-0")
  })
}

test "a sign-in's reply may come with its headers and status" {
  signed_in(() => {
    input = "HTTP/1.1 200 OK\r\n\r\n{reply("fresh")}\n200\n"
    sign_in_with(input)
    expect run_command("shop get --for 1m") == gives("access-fresh")
  })
}

test "signing in with the same reply doesn't lengthen its token's life" {
  signed_in(() => {
    wait(50m)
    sign_in_with(reply("0"))
    expect run_command("shop get --for 20m") == gives("access-1")
  })
}

test "a sign-in's token ages while the command waits for its input" {
  signed_in(() => {
    helper = start_command("shop sign-in")
    wait(1s)

    // While the machine sleeps, the date moves on and the monotonic clock doesn't.
    is_asleep = each(false, true)
    if is_asleep { move_clock(50m) } else { wait(50m) }
    helper.type_text(reply("fresh"))
    helper.close_input()
    expect helper.wait_for_exit(1s) == 0
    expect run_command("shop get --for 9m") == gives("access-fresh")
    expect run_command("shop get --for 11m") == gives("access-1")
  })
}

test "a sign-in's file is as old as the date says, even if that was once set back" {
  signed_in(() => {
    move_clock(each(0s, -24h))
    expect run_command("shop get --for 1s") == gives("access-0")

    // A simulated command's input is a pipe, so this stands for the file that /proc would show.
    write_file("/proc/self/fd/0", reply("fresh"))
    wait(30m)
    helper = start_command("shop sign-in")
    wait(20m)
    helper.type_text(reply("fresh"))
    helper.close_input()
    expect helper.wait_for_exit(1s) == 0
    expect_lifetime(600)
  })
}

test "a sign-in may reuse a token whose renewal was never sent" {
  signed_in(() => {
    kill_during_renewal(:offline)
    wait(1m)
    sign_in_with(reply("0"))
    expect run_command("shop get --for 1m") == gives("access-1")
  })
}

test "a late reply doesn't displace a fresh sign-in, or pass for a later renewal's" {
  signed_in(() => {
    kill_during_renewal(:slow)
    sign_in_with(`{"refresh_token":"fresh"}`)
    Market.behavior = :loses_reply
    expect run_command("shop get --for 1m") == refuses(:renewal_lost)
    wait(1m)
    expect run_command("shop get --for 1m") == refuses(:renewal_lost)
  })
}
