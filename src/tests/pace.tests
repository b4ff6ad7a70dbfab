// Which renewals count for the pace, and the jobs that wait for it.
import tasks
import server/scenarios {
  CommandResult, move_clock, power_loss, read_file, run_command, start_command, wait,
}
import /src/main { signed_in }
import /src/market { FakeMarket, Market, reply }
import /src/problems { Problem }
import ./helpers {
  complain, expect_pace, gives, interrupt_anywhere, kill_during_renewal, lock_shop, refuses,
  renew_under, set_up_with, sign_in_with, start_paced_waiter, suspend, too_soon,
}

with scenarios, Market = FakeMarket {}

test "a pace has to be longer than 0s" {
  signed_in(() => {
    saved = read_file("shop/setup.json")
    expect run_command("shop setup --pace={each("0s", "-1m", "soon")} renew").exit_code == 2
    expect read_file("shop/setup.json") == saved
  })
}

test "a renewal counts however it ended, and a sign-in neither clears nor restarts the pace" {
  signed_in(() => {
    set_up_with("--pace 5m")
    kill_during_renewal(each(:normal, :slow, :loses_reply, :prints(`{"refresh_token":"next"}`)))
    wait(500ms)
    expect_pace(299)
    wait(2s)
    sign_in_with(reply("fresh"))
    expect_pace(297)
  })
}

test "an unsent renewal doesn't count, and the one before it still does" {
  signed_in(() => {
    renew_under("--pace 5m")
    kill_during_renewal(each(:offline, :broken))
    wait(59.5s)
    expect_pace(0)
    set_up_with("--pace 2h")
    expect_pace(3540)
  })
}

test "an unsent renewal can be tried again at once under a pace" {
  signed_in(() => {
    renew_under("--pace 5m")
    wait(1h)
    Market.behavior = each(:offline, :broken)
    expect run_command("shop get --for 1m") == refuses(:not_sent)
    Market.behavior = :normal
    expect run_command("shop get --for 1m --wait 0s") == gives("access-2")
  })
}

test "jobs that need a renewal too soon wait for the pace, and then share one" {
  signed_in(() => {
    renew_under("--pace 30m")
    wait(29m + 55s)
    jobs = [0, 1, 2].map(_ => start_command("shop get --for 45m"))
    wait(4s)
    expect run_command("shop status").stdout.contains("s, 3 waiting to renew it")
    expect Market.spent == ["renewal-0"]
    for job in jobs {
      expect job.wait_for_exit(2s) == 0 and job.stdout() == "access-2\n"
    }

    expect Market.spent == ["renewal-0", "renewal-1"]
  })
}

test "a job whose wait runs out is told how long the pace has left, even with no token" {
  signed_in(() => {
    renew_under("--pace 2h")
    wait(1h)
    if each(false, true) { expect complain("access-1") == gives("dropped") }
    expect run_command("shop get --for 1m --wait 0s") == too_soon(3600)
    expect run_command("shop run --for 1m --wait 5s job") == too_soon(3595)
    expect Market.spent == ["renewal-0"]
  })
}

test "a job is told the seconds left of even the longest pace" {
  signed_in(() => {
    renew_under("--pace 300000000h")
    wait(1h)
    expect run_command("shop get --for 1m --wait 0s") == too_soon(299_999_999 * 3600)
  })
}

test "the pace is named while it forbids the renewal, and not once only a hold does" {
  signed_in(() => {
    renew_under("--pace 20m")
    expect run_command("shop get --for 30m") == gives("access-1")
    wait(19m + 58s)
    expect run_command("shop get --for 45m --wait 0s") == too_soon(2)
    expect run_command("shop get --for 45m --wait 3s") == refuses(:busy)
  })
}

test "the pace is still named if the wait runs out while another command has the lock" {
  signed_in(() => {
    renew_under("--pace 40m")
    wait(30m)
    job = start_command("shop get --for 45m --wait 5s")
    wait(1s)
    _lock = lock_shop()
    expect job.wait_for_exit(5s) == 75 and job.stderr() == too_soon(595).stderr
  })
}

test "a job that waits for the pace notices a sign-in or a new setup" {
  signed_in(() => {
    waiter = start_paced_waiter()
    (command, input, token): (Text, Text, Text) = each(
      ("sign-in", reply("fresh"), "access-fresh"),
      ("setup --pace 30m renew", "", "access-2"),
      ("setup renew", "", "access-2"),
    )
    expect run_command("shop {command}", input: input) == CommandResult {}
    expect waiter.wait_for_exit(1s) == 0 and waiter.stdout() == "{token}\n"
  })
}

test "a job that no renewal could help doesn't wait for the pace" {
  signed_in(() => {
    renew_under("--pace 5m")
    expect run_command("shop get --for 2h") == refuses(:job_too_long)
    expect_pace(300)
    wait(1h)
    (conduct, problem): (market.Conduct, Problem) = each(
      (:loses_reply, :renewal_lost),
      (:prints(`{"refresh_token":"renewal-0"}`), :no_renewal_token),
    )
    Market.behavior = conduct
    for _ in 0..2 { expect run_command("shop get --for 1m") == refuses(problem) }
    expect_pace(300)
    expect run_command("shop status").exit_code == 77
  })
}

test "while a script waits, a new job gets the token if it ends before the renewal can begin" {
  signed_in(() => {
    (pace, hold) = each(("40m", "1us"), ("40m", "35m"), ("35m", "40m"))
    renew_under("--pace {pace}")
    expect run_command("shop get --for {hold}") == gives("access-1")
    wait(30m)
    waiter = start_command("shop get --for 45m")
    wait(1s)
    expect run_command("shop get --for 9m58s --wait 1s") == gives("access-1")
    expect run_command("shop get --for 10m --wait 1s")
      == too_soon(if pace == "40m" { 598 } else { 298 })
    move_clock(9m + 55s)
    expect run_command("shop get --for 10m") == gives("access-2")
    expect waiter.wait_for_exit(1s) == 0 and waiter.stdout() == "access-2\n"
  })
}

test "the pace holds up no covered job once its waiter has gone" {
  signed_in(() => {
    start_paced_waiter().signal(:kill)
    expect run_command("shop get --for 20m --wait 1s") == gives("access-1")
  })
}

test "the pace holds up no covered job if tokens overlap, even once it's over" {
  signed_in(() => {
    waiter = start_paced_waiter("--overlap")
    suspend(waiter)
    wait(each(0s, 10m))
    expect run_command("shop get --for 15m --wait 0s") == gives("access-1")
    expect Market.spent == ["renewal-0"]
  })
}

// A sign-in with no access token makes the next job need a renewal, whatever was left of the login.
fn ask_after_sign_in() -> CommandResult {
  wait(2m)
  sign_in_with(`{"refresh_token":"fresh"}`)
  run_command("shop get --for 1m --wait 0s")
}

test "whatever fails while two scripts renew and complain, the marketplace sees one renewal" {
  set_time_limit(120s)
  signed_in(() => {
    set_up_with("--pace 24h")
    wait(1h)
    _ = simulate(() => tasks.map_index(2, _ => {
      _ = run_command("shop get --for 1m --wait 1s")
      expect complain("access-1").stdout != "dropped\n"
    }))

    result = ask_after_sign_in()
    expect result == gives("access-1") or result.stderr.contains("--pace")
    expect Market.spent.size <= 1
  })
}

test "a renewal counts if it was sent, wherever its helper is killed or loses power" {
  set_time_limit(120s)
  signed_in(() => {
    set_up_with("--pace 1h")
    wait(1h)
    has_power = each(true, false)
    helper = start_command("shop get --for 1m")
    interrupt_anywhere(helper, () => if has_power { helper.signal(:kill) } else { power_loss() })
    wait(1s)
    was_sent = not Market.spent.is_empty()
    result = ask_after_sign_in()
    if was_sent {
      expect result.exit_code == 75 and result.stderr.contains("--pace")
    }

    // A power cut can also lose the evidence that nothing was sent.
    if has_power and not was_sent { expect result == gives("access-1") }
    expect Market.spent.size <= 1
  })
}
