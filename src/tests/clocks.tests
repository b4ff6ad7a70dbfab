// Changes of date, and a machine that sleeps.
import server/scenarios { move_clock, run_command, start_command, wait }
import /src/main { signed_in }
import /src/market { FakeMarket, Market }
import ./helpers { expect_pace, gives, refuses, renew_under }

with scenarios, Market = FakeMarket {}

test "setting the date back lengthens neither a token's life nor a hold" {
  signed_in(() => {
    wait(30m)
    expect run_command("shop get --for 10m") == gives("access-0")
    wait(11m)
    move_clock(each(-10m, -24h * 365))
    expect run_command("shop get --for 20m --wait 0s") == gives("access-1")
  })
}

test "a date that's put right in mid-renewal doesn't lengthen the new token's life" {
  signed_in(() => {
    move_clock(24h)
    Market.behavior = :slow
    helper = start_command("shop get --for 1m")
    wait(1s)
    move_clock(-24h)
    expect helper.wait_for_exit(1m) == 0 and helper.stdout() == "access-1\n"
    wait(30m)
    expect run_command("shop get --for 1m") == gives("access-1")
    wait(30m)
    expect run_command("shop get --for 1m") == gives("access-2")
  })
}

test "a machine that sleeps in mid-renewal doesn't make a short job too long" {
  signed_in(() => {
    wait(1h)
    Market.behavior = :slow
    helper = start_command("shop get --for 1m")
    wait(1s)
    move_clock(2h)
    expect helper.wait_for_exit(1m) == 75 and helper.stderr() == refuses(:slow_renewal).stderr
    expect run_command("shop get --for 1m") == gives("access-2")
  })
}

test "time that only the date shows counts against a token" {
  signed_in(() => {
    move_clock(50m)
    expect run_command("shop get --for 20m") == gives("access-1")
  })
}

test "the pace passes as a lifetime does, when the date is changed" {
  signed_in(() => {
    renew_under("--pace 5m")
    wait(1m)
    (change, seconds) = each((-24h, 240), (3m, 60))
    move_clock(change)
    expect_pace(seconds)
  })
}
