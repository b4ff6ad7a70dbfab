// What a sign-out ends and keeps, and what waiting jobs are told.
import tasks
import server/scenarios { HostProcess, run_command, start_command, wait }
import /src/main { signed_in }
import /src/market { FakeMarket, Market, reply }
import ./helpers {
  complain, end_login, expect_nothing_left, expect_signed_out, gives, kill_during_renewal,
  last_operation, lock_shop, refuses, renew_under, set_up_with, sign_in_with, start_paced_waiter,
  start_waiter, too_soon,
}

with scenarios, Market = FakeMarket {}

test "a sign-out ends the login, and keeps the setup for the next sign-in" {
  signed_in(() => {
    set_up_with("--lifetime 30m")
    sign_in_with(`{"refresh_token":"r0"}`)
    Market.behavior = :prints(`{"access_token":"a1","refresh_token":"r1","expires_in":7200}`)
    expect run_command("shop get --for 1h") == gives("a1")
    end_login()
    expect_signed_out()
    expect run_command("shop run --for 1m job") == refuses(:no_renewal_token)
    expect complain("a1") == gives("not current")

    // The hour's hold has gone too.
    sign_in_with(`{"refresh_token":"s0"}`)
    Market.behavior = :prints(`{"access_token":"b1","refresh_token":"s1"}`)
    expect run_command("shop get --for 20m --wait 0s") == gives("b1")
    expect Market.spent == ["r0", "s0"]
  })
}

test "a sign-out succeeds if there was no login, or a sign-in was already needed" {
  signed_in(() => {
    set_up_with("", folder: "other")
    expect run_command("other sign-out") == gives("signed out")
    Market.behavior = :loses_reply
    expect run_command("shop get --for 1h") == refuses(:renewal_lost)
    for _ in 0..2 {
      end_login()
      expect_signed_out()
    }
  })
}

test "a sign-out takes no options, and doesn't wait for input" {
  signed_in(() => {
    expect run_command("shop sign-out {each("now", "--wait 1s")}").exit_code == 2
    expect run_command("shop get --for 1m") == gives("access-0")
    expect start_command("shop sign-out").wait_for_exit(1s) == 0
  })
}

test "a sign-out waits its turn behind a script that's renewing" {
  signed_in(() => {
    Market.behavior = :slow
    wait(1h)
    job = start_command("shop get --for 1m")
    wait(1s)
    leaving = start_command("shop sign-out")
    wait(8s)
    expect leaving.stdout() == ""
    expect job.wait_for_exit(2s) == 0 and job.stdout() == "access-1\n"
    expect leaving.wait_for_exit(2s) == 0
    expect_signed_out()
  })
}

test "a sign-out gives up on a renewal that's running, and its reply is never adopted" {
  signed_in(() => {
    set_up_with("--timeout {each("1m", "500ms")}")
    kill_during_renewal(:slow)
    expect start_command("shop sign-out").wait_for_exit(1s) == 0
    wait(1m)
    expect_signed_out()
    sign_in_with(reply("fresh"))
    expect run_command("shop get --for 1m") == gives("access-fresh")
  })
}

test "a renewal that may have been sent is still spent, and still paces, after a sign-out" {
  signed_in(() => {
    set_up_with("--pace 5m")
    kill_during_renewal(each(:normal, :slow, :loses_reply, :offline))
    wait(500ms)
    end_login()
    wait(1m)
    expect run_command("shop sign-in", input: reply("0")) == refuses(:already_spent)
    sign_in_with(`{"refresh_token":"fresh"}`)
    expect run_command("shop get --for 1m --wait 0s") == too_soon(239)
  })
}

test "a renewal that's shown to be unsent by the time of a sign-out leaves no trace" {
  signed_in(() => {
    set_up_with("--pace 5m")
    kill_during_renewal(:offline)
    wait(1m)
    end_login()
    sign_in_with(`{"refresh_token":"renewal-0"}`)
    expect run_command("shop get --for 1m --wait 0s") == gives("access-1")
  })
}

test "a sign-out doesn't wait for a hold, and a job that was waiting is asked to sign in" {
  signed_in(() => {
    waiter = if each(false, true) { start_paced_waiter() } else { start_waiter() }
    expect start_command("shop sign-out").wait_for_exit(1s) == 0
    expect waiter.wait_for_exit(1s) == 77 and waiter.stdout() == ""
  })
}

test "a job that was waiting at a sign-out doesn't run against the next account" {
  signed_in(() => {
    wait(30m)
    expect run_command("shop get --for 20m") == gives("access-0")
    job = start_command("shop run --for 40m job")
    wait(1s)
    end_login()
    sign_in_with(reply("other"))
    expect job.wait_for_exit(1s) == 77
  })
}

type Obstacle = hold | pace | renewal | lock

// Starts a job that has to wait, and suspends it between turns, so that it misses what comes next.
fn suspend_job_behind(obstacle: Obstacle) -> HostProcess {
  match obstacle {
    :hold => expect run_command("shop get --for 59m") == gives("access-0")
    :pace => renew_under("--pace 2h")
    :renewal => kill_during_renewal(:slow)
    :lock => {}
  }

  if obstacle is :hold | :pace { wait(30m) }
  var lock = if obstacle is :lock { some(lock_shop()) } else { none }
  job = start_command("shop get --for 45m")
  wait(1s)
  if lock is none { lock = lock_shop() }
  job.signal(:stop)
  _ = take lock
  job
}

test "whatever a job waits for, it gets a sign-in's token just if no sign-out came meanwhile" {
  set_time_limit(120s)
  signed_in(() => {
    // The folder may have been signed out of before.
    if each(false, true) {
      end_login()
      sign_in_with(reply("0"))
    }

    obstacle = each(Obstacle.all)
    job = suspend_job_behind(obstacle)
    sign_outs = each(0..=2)
    for _ in 0..sign_outs { end_login() }

    // The same reply will do again if its renewal token wasn't spent.
    name = if sign_outs > 0 and Market.spent.is_empty() { each("0", "other") } else { "other" }
    sign_in_with(reply(name))
    job.signal(:cont)
    expect (job.wait_for_exit(1s), job.stdout())
      == if sign_outs > 0 { (77, "") } else { (0, "access-other\n") }
    expect run_command("shop get --for 45m") == gives("access-{name}")
  })
}

test "wherever a sign-out has got to as a job starts, that job misses the next sign-in" {
  set_time_limit(120s)
  signed_in(() => {
    renew_under("")
    elapsed = each(0..=last_operation)
    leaving = start_command("shop sign-out")
    wait(1ms * elapsed)
    if leaving.stdout() != "" { return }
    expect elapsed < last_operation  // So no moment was left out.
    leaving.signal(:stop)

    job = start_command("shop get --for 1m")
    wait(1s)
    if job.exit_code() == 0 { return }  // It had its turn before the sign-out.
    job.signal(:stop)
    leaving.signal(:cont)

    // A sign-out that's killed as soon as it has printed its line counts too.
    if each(false, true) {
      for _ in 0..last_operation {
        if leaving.stdout() == "" { wait(1ms) }
      }

      leaving.signal(:kill)
    }

    wait(1s)
    expect leaving.stdout() == "signed out\n"
    sign_in_with(reply("other"))
    job.signal(:cont)
    expect job.wait_for_exit(1s) == 77 and job.stdout() == ""
    expect run_command("shop get --for 1m") == gives("access-other")
  })
}

test "a job that starts after a sign-out is served if a sign-in comes before its turn" {
  signed_in(() => {
    end_login()
    job = suspend_job_behind(:lock)
    sign_in_with(reply("other"))
    job.signal(:cont)
    expect job.wait_for_exit(1s) == 0 and job.stdout() == "access-other\n"
  })
}

test "a job that was waiting at a sign-out isn't told to try again if it never gets a turn" {
  signed_in(() => {
    lock = lock_shop()
    job = start_command("shop get --for 1m --wait 5s")
    wait(1s)
    job.signal(:stop)
    _ = take lock
    end_login()
    if each(false, true) { sign_in_with(reply("other")) }

    _lock = lock_shop()
    job.signal(:cont)
    expect job.wait_for_exit(10s) == 77
  })
}

test "scripts that race a sign-out can't bring the login back" {
  signed_in(() => {
    renew_under("")
    _ = simulate(only: [], () => tasks.map_index(3, index => {
      if index == 1 {
        end_login()
        expect_signed_out()
      } else {
        expect complain("access-1").exit_code == 0
        result = run_command("shop get --for 1m")
        expect result == gives("access-2") or result == refuses(:no_renewal_token)
      }
    }))

    expect_nothing_left()
  })
}
