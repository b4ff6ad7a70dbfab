// Jobs that wait to renew, and the new jobs that come meanwhile.
import exec
import server/scenarios { read_file, run_command, start_command, wait }
import /src/main { signed_in }
import /src/market { FakeMarket, Market }
import ./helpers {
  gives, list_process, lock_shop, refuses, set_up_with, set_up_stranger, start_waiter, suspend,
  swap_folders,
}

with scenarios, Market = FakeMarket {}

test "a script can limit its wait for a job, or for another's renewal" {
  signed_in(() => {
    wait(59m)
    expect run_command("shop get --for 30s --wait 0s") == gives("access-0")
    expect run_command("shop get --for 5m --wait {each("0s", "5s")}") == refuses(:busy)
    wait(30s)
    Market.behavior = :slow
    renewing = start_command("shop get --for 5m --wait 0s")
    wait(1s)
    expect run_command("shop get --for 5m --wait 2s") == refuses(:busy)
    expect renewing.wait_for_exit(10s) == 0
  })
}

test "new jobs go ahead of a waiting renewal only if they don't put it off" {
  signed_in(() => {
    waiter = start_waiter()
    expect run_command("shop get --for 9m --wait 0s") == gives("access-0")
    expect run_command("shop get --for 11m") == gives("access-1")
    expect waiter.wait_for_exit(1s) == 0 and waiter.stdout() == "access-1\n"
    expect Market.spent == ["renewal-0"]
  })
}

// The token has 20 minutes left and no holds, and a helper that waits to renew it is suspended.
fn suspend_waiter() {
  waiter = start_waiter()
  suspend(waiter)
  wait(10m)
  expect run_command("shop status").stdout.contains("s, 1 waiting to renew it")
}

test "a missing command only stops the jobs that need a renewal, even if another waits for one" {
  signed_in(() => {
    suspend_waiter()
    Exec.only_scripts = true
    expect run_command("shop get --for 10s") == gives("access-0")
    expect run_command("shop get --for 30m") == refuses(:cannot_start)
    expect Market.spent.is_empty()
    Exec.only_scripts = false
    expect run_command("shop get --for 30m") == gives("access-1")
  })
}

type Mishap = missing_command | broken_command | offline | moved_folder

test "whatever keeps a waiter's renewal from being sent, a job that the token covers gets it" {
  set_time_limit(120s)
  signed_in(() => {
    set_up_stranger()
    suspend_waiter()
    lock = lock_shop()
    job = start_command("shop get --for 19m")
    wait(1s)
    match each(Mishap.all) {
      :missing_command => Exec.only_scripts = true
      :broken_command => Market.behavior = :broken
      :offline => Market.behavior = :offline
      :moved_folder => swap_folders()
    }

    _ = take lock
    expect job.wait_for_exit(1m) == 0 and job.stdout() == "access-0\n" and job.stderr() == ""
    expect Market.spent.is_empty()
  })
}

test "two jobs that wait to renew don't keep writing to the disk" {
  signed_in(() => {
    wait(30m)
    expect run_command("shop get --for 10m") == gives("access-0")
    _stock = start_command("shop run --for 45m job")
    wait(100ms)
    _orders = start_command("shop run --for 45m job")
    wait(2s)
    saved = read_file("shop/login.json")
    wait(2s)
    expect read_file("shop/login.json") == saved
  })
}

table Waiting | arguments: Str {
  get_long    | "get --for 45m"
  get_pid     | "get --for 45m --pid 70"
  run_long    | "run --for 45m job"
  run_short   | "run --for 11m job"
}

type Crowd = List<Waiting> where it.size <= 4

test "whichever scripts wait, nothing is written while nothing happens" (crowd: Crowd) {
  set_time_limit(120s)
  signed_in(() => {
    list_process(70, start_time: 500)
    _first = start_waiter()
    _others = crowd.map(script => start_command("shop {script.arguments}"))
    wait(1s)
    saved = read_file("shop/login.json")
    wait(1s)
    expect read_file("shop/login.json") == saved
  })
}

test "a waiter that has gone holds nobody up" {
  signed_in(() => {
    start_waiter().signal(:kill)
    expect run_command("shop get --for 11m --wait 1s") == gives("access-0")
  })
}

test "even if tokens overlap, a covered job waits for a renewal, and is refused once that's overdue" {
  signed_in(() => {
    set_up_with("--overlap --timeout 5s {each("", "--pace 1m")}")
    wait(30m)
    Market.behavior = :slow
    _renewing = start_command("shop get --for 45m")
    wait(1s)
    expect run_command("shop get --for 1m --wait 1s") == refuses(:busy)
    expect run_command("shop get --for 1m") == refuses(:renewal_overdue)
  })
}
