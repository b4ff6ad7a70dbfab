// What the next helper makes of a renewal whose own helper has died.
import server/scenarios { power_loss, process_with_pid, remove_file, run_command, wait, write_file }
import /src/main { signed_in }
import /src/market { FakeMarket, Market, reply }
import ./helpers {
  at_each_file_operation, expect_recovery, gives, kill_during_renewal, list_process, refuses,
  saved_attempt,
}

with scenarios, Market = FakeMarket {}

test "the reply to a killed helper is adopted, whether or not it has come yet" {
  signed_in(() => {
    kill_during_renewal(:slow)
    wait(each(0s, 5m))
    expect run_command("shop get --for 1m") == gives("access-1")
    expect Market.spent == ["renewal-0"]
  })
}

test "an adopted token's lifetime counts from its renewal" {
  signed_in(() => {
    kill_during_renewal(:slow)
    wait(50m)
    expect run_command("shop get --for 20m") == gives("access-2")
  })
}

test "a killed helper's token is tried again if its command never sent it" {
  signed_in(() => {
    kill_during_renewal(:offline)
    wait(each(0s, 5m))
    expect run_command("shop get --for 1m") == gives("access-1")
  })
}

test "a renewal that dies with the machine calls for a fresh sign-in" {
  signed_in(() => {
    kill_during_renewal(:slow)
    power_loss()
    wait(1m)
    expect run_command("shop get --for 1m") == refuses(:renewal_lost)
  })
}

test "a reply file that has gone missing doesn't show that nothing was sent" {
  signed_in(() => {
    kill_during_renewal(:slow)
    (id, _) = saved_attempt()
    wait(1m)
    remove_file("shop/renewal-{id}.reply")
    expect run_command("shop get --for 1m") == refuses(:renewal_lost)
  })
}

test "a reply is adopted if its command ends at any point of another script's turn" {
  signed_in(() => {
    kill_during_renewal(:slow)
    (id, pid) = saved_attempt()
    (result, _) = at_each_file_operation(
      () => run_command("shop get --for 1m"),
      () => {
        write_file("shop/renewal-{id}.reply", reply("1"))
        process_with_pid(pid).signal(:kill)
      },
      polls: true,
    )
    expect result == gives("access-1")
  })
}

test "a command in another container is given its whole timeout" {
  signed_in(() => {
    kill_during_renewal(:slow)
    (_, pid) = saved_attempt()
    process_with_pid(pid).signal(:kill)
    list_process(1, start_time: 8)
    expect run_command("shop get --for 1m --wait 55s") == refuses(:busy)
    expect run_command("shop get --for 1m --wait 5s") == refuses(:renewal_lost)
  })
}

test "a command that may still be running isn't taken at its word that it sent nothing" {
  signed_in(() => {
    kill_during_renewal(:tries_again)
    if each(false, true) { list_process(1, start_time: 8) }
    expect run_command("shop get --for 1m") == refuses(:renewal_lost)
    expect Market.spent == ["renewal-0"]
  })
}

test "a token that wasn't sent before a reboot is tried again once the timeout is over" {
  signed_in(() => {
    kill_during_renewal(:offline)
    wait(10s)
    list_process(1, start_time: 8)
    expect run_command("shop get --for 1m --wait 45s") == refuses(:busy)
    expect run_command("shop get --for 1m --wait 5s") == gives("access-1")
  })
}

test "a stranger with a dead command's pid isn't waited for" {
  signed_in(() => {
    kill_during_renewal(:offline)
    (_, pid) = saved_attempt()
    wait(10s)
    list_process(pid, start_time: 900)
    expect run_command("shop get --for 1m --wait 0s") == gives("access-1")
  })
}

test "whatever fails while a renewal is being recovered, no token is sent twice" {
  set_time_limit(120s)
  signed_in(() => {
    kill_during_renewal(each(:slow, :offline))
    wait(1m)
    _ = simulate(() => run_command("shop get --for 1m"))
    expect_recovery(may_lose_login: true)
  })
}
