// What `status` prints.
import server/scenarios { run_command, wait }
import /src/main { signed_in }
import /src/market { FakeMarket, Market }
import ./helpers {
  expect_pace, expect_status, kill_during_renewal, refuses, renew_under, set_up_with, start_waiter,
}

with scenarios, Market = FakeMarket {}

test "status shows the token's life, its jobs and its waiters" {
  signed_in(() => {
    expect_status("valid for 3599s", "ready")
    waiter = start_waiter()
    expect_status("valid for 1798s, held for 598s, 1 waiting to renew it", "ready")
    waiter.signal(:kill)
    wait(1h)
    expect_status("expired", "ready")
  })
}

test "status follows a renewal, and says when a sign-in is needed" {
  signed_in(() => {
    kill_during_renewal(:slow)
    underway = run_command("shop status")
    expect underway.exit_code == 0 and underway.stdout.contains("renewal: under way in process ")
    wait(9500ms)
    expect_status("valid for 3589s", "ready")

    wait(1h)
    Market.behavior = :loses_reply
    expect run_command("shop get --for 1m") == refuses(:renewal_lost)
    expect_status("expired", "lost, sign in again", exit_code: 77)
  })
}

test "a folder that nobody has signed in to asks for that" {
  signed_in(() => {
    set_up_with("", folder: "other")
    expect run_command("other get --for 1m") == refuses(:no_renewal_token)
    expect run_command("other status").exit_code == 77
  })
}

test "status shows the pace of the setup in force, from a renewal that was made before it" {
  signed_in(() => {
    set_up_with("--pace 5m")
    expect_pace(0)
    set_up_with("")
    renew_under("--pace 5m")
    expect_pace(300)
    wait(258s)
    expect_pace(42)
    set_up_with("--pace 4m")
    expect_pace(0)
    set_up_with("")
    expect_status("valid for 3341s", "ready")
  })
}
