// A renewal waits for the jobs that hold the token, until each hold ends.
import exec
import io
import tasks
import unix
import server/scenarios { read_file, run_command, set_disk_fault, start_command, wait }
import /src/main { signed_in }
import /src/market { FakeMarket, Market }
import /src/problems { Problem }
import ./helpers {
  complain, expect_status, gives, gives_and_warns, list_process, lock_shop, refuses, renew_under,
  saved_attempt, set_up_with,
}

with scenarios, Market = FakeMarket {}

test "a renewal waits until the running jobs' declared time is over" {
  signed_in(() => {
    wait(59m)
    expect run_command("shop get --for 30s") == gives("access-0")
    expect run_command("shop get --for 1s") == gives("access-0")
    long_job = start_command("shop get --for 5m")
    wait(29s)
    expect Market.spent.is_empty()
    expect long_job.wait_for_exit(2s) == 0 and long_job.stdout() == "access-1\n"
  })
}

test "jobs that start together each keep their hold" {
  signed_in(() => {
    wait(30m)
    for pid in 70..73 { list_process(pid, start_time: 500) }
    results = simulate(only: [], () => {
      tasks.map_index(3, index => run_command("shop get --for 10m --pid {70 + index}"))
    })

    expect results.all(result => result == gives("access-0"))
    survivor = each(70..73)
    Machine.processes.retain((pid, _) => pid == survivor)
    expect run_command("shop get --for 45m --wait 0s") == refuses(:busy)
  })
}

test "a token isn't handed out if its hold can't be saved" {
  signed_in(() => {
    set_disk_fault(each(:full, :error))
    result = run_command("shop get --for 1m")
    expect result.exit_code == 74 and result.stdout == ""
  })
}

test "a token that stops covering the job while its hold is saved isn't handed out" {
  signed_in(() => {
    wait(50m)
    set_disk_fault(:slow(2s))
    expect run_command("shop get --for 9m59s --wait 1m") == gives("access-1")
  })
}

test "jobs don't hold up a renewal if their token was rejected, or if tokens overlap" {
  signed_in(() => {
    overlaps = each(true, false)
    if overlaps { set_up_with("--overlap") }

    wait(30m)
    expect run_command("shop get --for 20m") == gives("access-0")
    if not overlaps { expect complain("access-0") == gives("dropped") }

    expect run_command("shop get --for 45m --wait 0s") == gives("access-1")
  })
}

// With half an hour left on the token, process 70 holds it for ten minutes.
fn hold_as_process() {
  wait(30m)
  list_process(70, start_time: 500)
  expect run_command("shop get --for 10m --pid 70") == gives("access-0")
  expect run_command("shop get --for 45m --wait 0s") == refuses(:busy)
}

test "a hold ends with its process, even if the pid is reused" {
  signed_in(() => {
    hold_as_process()
    _ = Machine.processes.swap_remove(70)
    if each(false, true) { list_process(70, start_time: 900) }
    expect run_command("shop get --for 45m --wait 0s") == gives("access-1")
  })
}

test "a job in another container holds the token for all of its declared time" {
  signed_in(() => {
    hold_as_process()
    list_process(1, start_time: 8)
    _ = Machine.processes.swap_remove(70)
    wait(9m)
    expect run_command("shop get --for 45m --wait 0s") == refuses(:busy)
    wait(1m)
    expect run_command("shop get --for 45m --wait 0s") == gives("access-1")
  })
}

test "a job that asks again gives up its hold, even if it's told to try again" {
  signed_in(() => {
    hold_as_process()
    expect run_command("shop get --for 1m") == gives("access-0")
    expect run_command("shop get --for 45m --wait 0s --pid 70") == refuses(:busy)
    wait(1m)
    expect run_command("shop get --for 45m --wait 0s") == gives("access-1")
  })
}

test "a job that asks again gives up its hold if it's refused for good, or tokens now overlap" {
  signed_in(() => {
    renew_under("")
    list_process(70, start_time: 500)
    expect run_command("shop get --for 20m --pid 70") == gives("access-1")
    if each(false, true) {
      set_up_with("--overlap")
      expect run_command("shop get --for 1s --pid 70") == gives("access-1")
    } else {
      expect run_command("shop get --for 2h --pid 70") == refuses(:job_too_long)
    }

    expect_status("valid for 3599s", "ready")
  })
}

// What a job's second request may meet, and the exit code that it then gets.
table Outcome     | length: Str | exit_code: Int {
  served          | "1s"        | 0
  too_long        | "2h"        | 69
  held_by_another | "45m"       | 75
  paced           | "45m"       | 75
  unsent          | "45m"       | 75
  lost            | "45m"       | 77
  missing_command | "45m"       | 78
}

test "whatever a job is told in its turn, its earlier hold is over, and no other job's is" {
  set_time_limit(120s)
  signed_in(() => {
    renew_under("")
    wait(30m)
    for pid in [70, 71] { list_process(pid, start_time: 500) }
    expect run_command("shop get --for 20m --pid 70") == gives("access-1")
    outcome = each(Outcome.all)
    is_shared =
      outcome is :held_by_another or (outcome is :served | :too_long and each(false, true))
    if is_shared {
      expect run_command("shop get --for 10m --pid 71") == gives("access-1")
    }

    set_up_with("{each("", "--overlap")} {if outcome is :paced { "--pace 1h" } else { "" }}")
    Exec.only_scripts = outcome is :missing_command
    Market.behavior = if outcome is :lost { :loses_reply } else { :broken }

    // The job is still itself if its start time can't be read this time.
    if each(false, true) {
      Machine.processes[70] = unix.ProcessInfo { name: "job", parent: 0, memory: none }
    }

    result = run_command("shop get --for {outcome.length} --wait 0s --pid 70")
    expect result.exit_code == outcome.exit_code
    list_process(70, start_time: 500)
    wait(1s)
    expect run_command("shop status").stdout.lines()[0]
      == "access token: valid for 1798s{if is_shared { ", held for 598s" } else { "" }}"
  })
}

test "a job gives up its hold if it asks again while a renewal is unanswered" {
  signed_in(() => {
    wait(30m)
    Market.behavior = :loses_reply
    expect run_command("shop get --for 45m") == refuses(:renewal_lost)
    wait(1m)
    list_process(70, start_time: 500)
    expect run_command("shop get --for 20m --pid 70") == gives_and_warns("access-0")

    // The renewal command turns out to have left a process with its output open.
    (id, _) = saved_attempt()
    _output = io.open_to_write("shop/renewal-{id}.reply") catch _ { panic("the file is ours") }
    (timeout, problem): (Text, Problem) = each(("1m", :renewal_overdue), ("1h", :busy))
    set_up_with("--timeout {timeout}")
    expect run_command("shop get --for 1m --wait 0s --pid 70") == refuses(problem)
    expect not run_command("shop status").stdout.contains("held")
  })
}

test "a job whose wait runs out before its turn keeps its hold" {
  signed_in(() => {
    hold_as_process()
    saved = read_file("shop/login.json")
    _lock = lock_shop()
    expect run_command("shop get --for 45m --wait 1s --pid 70") == refuses(:busy)
    expect read_file("shop/login.json") == saved
  })
}
