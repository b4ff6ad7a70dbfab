// Renewals that succeed, fail or overrun.
import exec
import tasks
import unix
import server/scenarios { main_host, run_command, start_command, wait }
import /src/main { signed_in }
import /src/market { FakeMarket, Market, reply }
import ./helpers {
  expect_recovery, gives, gives_and_warns, interrupt_anywhere, last_operation, refuses, set_up_with,
  sign_in_with,
}

with scenarios, Market = FakeMarket {}

test "scripts that ask together share one renewal" {
  signed_in(() => {
    wait(1h)
    Market.behavior = each(:normal, :slow)
    results = simulate(only: [], () => tasks.map_index(3, _ => run_command("shop get --for 5m")))
    expect results.all(result => result == gives("access-1"))
    expect Market.spent == ["renewal-0"]
  })
}

test "a job that no token can cover costs one renewal at most" {
  signed_in(() => {
    for _ in 0..3 {
      expect run_command("shop get --for 2h") == refuses(:job_too_long)
    }

    expect Market.spent == ["renewal-0"]
  })
}

test "a command that can't start spends nothing" {
  signed_in(() => {
    wait(1h)
    Exec.only_scripts = true
    expect run_command("shop get --for 1m") == refuses(:cannot_start)
    Exec.only_scripts = false
    expect run_command("shop get --for 1m") == gives("access-1")
  })
}

test "a command that never reaches the marketplace costs nothing" {
  signed_in(() => {
    wait(1h)
    Market.behavior = each(:offline, :broken)
    expect run_command("shop get --for 1m") == refuses(:not_sent)
    Market.behavior = :normal
    expect run_command("shop get --for 1m") == gives("access-1")
  })
}

test "a lost reply calls for a fresh sign-in, and the old one is refused" {
  signed_in(() => {
    wait(1h)
    Market.behavior =
      each(:loses_reply, :prints(`{"error":"server_error"}`), :prints(`{"access_to`))
    expect run_command("shop get --for 1m") == refuses(:renewal_lost)
    Market.behavior = :normal
    expect run_command("shop get --for 1m") == refuses(:renewal_lost)
    expect run_command("shop sign-in", input: reply("0")) == refuses(:already_spent)
    sign_in_with(reply("fresh"))
    expect run_command("shop get --for 1m") == gives("access-fresh")
  })
}

test "after a lost renewal, the old token still serves the jobs that it covers" {
  signed_in(() => {
    wait(30m)
    Market.behavior = :loses_reply
    expect run_command("shop get --for 45m") == refuses(:renewal_lost)
    expect run_command("shop get --for 5m") == gives_and_warns("access-0")
  })
}

test "an overdue command is reported, and its late reply is still adopted" {
  signed_in(() => {
    set_up_with("--timeout 2s")
    wait(1h)
    Market.behavior = :slow
    for _ in 0..2 {
      expect run_command("shop get --for 1m") == refuses(:renewal_overdue)
    }

    wait(10s)
    expect run_command("shop get --for 1m") == gives("access-1")
  })
}

test "a helper that's suspended in mid-renewal holds up the others until it's resumed or killed" {
  signed_in(() => {
    wait(1h)
    Market.behavior = :slow
    helper = start_command("shop get --for 1m")
    wait(1s)
    helper.signal(:stop)
    expect run_command("shop get --for 1m --wait 2m") == refuses(:busy)
    helper.signal(each(:cont, :kill))
    expect run_command("shop get --for 1m --wait 2m") == gives("access-1")
  })
}

test "whatever fails while two scripts renew, no token is sent twice" {
  set_time_limit(120s)
  signed_in(() => {
    wait(1h)
    _ = simulate(() => tasks.map_index(2, _ => run_command("shop get --for 1m")))
    expect_recovery(may_lose_login: true)
  })
}

test "a signal at any file operation of the helper never costs the login" {
  set_time_limit(120s)
  signed_in(() => {
    wait(1h)
    signal: unix.SignalKind = each(:kill, :term, :int, :hup)

    // Only after a kill do we depend on the command to say that it got no token.
    if signal is not :kill { Market.behavior = :careless }
    helper = start_command("shop get --for 1m")
    interrupt_anywhere(helper, () => helper.signal(signal))
    expect_recovery(may_lose_login: false)
  })
}

test "a disk error before the token is sent never costs the login" {
  signed_in(() => {
    wait(1h)
    Market.behavior = :careless
    change = each(0..=last_operation)
    main_host().edit_disk(disk => { disk.failing_changes = [change] })
    result = run_command("shop get --for 1m")
    if change == last_operation { expect result == gives("access-1") }  // So none was left out.
    main_host().edit_disk(disk => { disk.failing_changes = [] })
    expect_recovery(may_lose_login: not Market.spent.is_empty())
  })
}
