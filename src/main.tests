// Runs the real main on a simulated machine. Most tests that do so are in tests/, by subject.
import exec
import io
import tasks
import server/scenarios {
  CommandResult, HostProcess, count_files_containing, move_clock, power_loss, read_file,
  run_command, start_command, wait, write_file,
}
import ./market { FakeMarket, Market, reply }
import ./tests/helpers {
  complain, end_login, expect_no_token_in_files, expect_nothing_left, expect_pace,
  expect_signed_out, gives, interrupt_anywhere, kept, kill_during_renewal, last_operation,
  lock_shop, refuses, renew_under, set_up_with, sign_in_with, start_paced_waiter, start_waiter,
  suspend, too_soon,
}

with scenarios, Market = FakeMarket {}

// A simulated process can't pass on its input, so here a launcher does its copier's work.
fn run_other(program: Str) -> u8 {
  if program == "/proc/self/exe" { copier.copy_input() } else { market.renewal_command() }
}

// Plays the scene in the folder `shop`, whose tokens are access-0 and renewal-0, with an hour left.
pub fn signed_in(scene: fn()) {
  scenarios.run(main, autostart: false, other_programs: name => run_other(name), () => {
    set_up_with("")
    sign_in_with(reply("0"))
    scene()
  })
}

test "a token is renewed only once it no longer covers the job" {
  signed_in(() => {
    wait(1m)
    expect run_command("shop get --for 58m") == gives("access-0")
    wait(58m)
    expect run_command("shop get --for 59m") == gives("access-1")
    wait(2h)
    expect run_command("shop get --for 1m") == gives("access-2")
    expect Market.spent == ["renewal-0", "renewal-1"]
  })
}

test "a job has to declare a length" {
  signed_in(() => {
    expect run_command("shop get {each("", "--for 0s", "--for=-1m")}").exit_code == 2
  })
}

test "a folder that's open to others is refused" {
  scenarios.run(main, autostart: false, files: [("open/notes", "")], () => {
    expect run_command("open get --for 1m") == refuses(:not_private)
  })
}

test "a folder has to be set up first" {
  scenarios.run(main, autostart: false, () => {
    expect run_command("shop sign-in", input: reply("0")) == refuses(:not_set_up)
    expect run_command("shop sign-out") == refuses(:not_set_up)
  })
}

test "setting up again keeps the login, and a missing command is refused" {
  signed_in(() => {
    expect run_command("shop setup --timeout 5s renew --verbose") == CommandResult {}
    expect read_file("shop/setup.json") is some(saved) and saved.contains(`["--verbose"]`)
    Exec.only_scripts = true
    expect run_command("shop setup missing") == refuses(:cannot_start)
    expect run_command("shop get --for 1m") == gives("access-0")
  })
}

test "only the latest attempt's files are kept" {
  signed_in(() => {
    for number in 1..=2 {
      wait(1h)
      expect run_command("shop get --for 1m") == gives("access-{number}")
    }

    expect count_files_containing("access-1") == 0
  })
}

test "a rejected token is renewed once, however many scripts complain and however late" {
  signed_in(() => {
    expect complain("access-0\n") == gives("dropped")
    for _ in 0..2 {
      expect run_command("shop get --for 1m") == gives("access-1")
      expect complain("access-0") == gives("not current")
    }

    expect Market.spent == ["renewal-0"]
  })
}

test "scripts that complain together share one renewal" {
  signed_in(() => {
    results = simulate(only: [], () => tasks.map_index(3, _ => {
      expect complain("access-0").exit_code == 0
      run_command("shop get --for 1m")
    }))

    expect results.all(result => result == gives("access-1"))
  })
}

test "a complaint during an orphaned renewal causes no second one" {
  signed_in(() => {
    kill_during_renewal(:slow)
    wait(each(0s, 1m))
    expect complain("access-0").exit_code == 0
    expect run_command("shop get --for 1m") == gives("access-1")
  })
}

test "a complaint is judged against a reply that's waiting to be adopted" {
  signed_in(() => {
    kill_during_renewal(:slow)
    wait(1m)
    expect complain("access-0") == gives("not current")
    expect complain("access-1\r\n") == gives("dropped")
  })
}

test "a complaint has to name one token" {
  signed_in(() => {
    expect complain(each("", "\n", "access-0\naccess-0\n")) == refuses(:not_a_token)
    expect run_command("shop get --for 1m") == gives("access-0")
  })
}

test "a pace has to be longer than 0s" {
  signed_in(() => {
    saved = read_file("shop/setup.json")
    expect run_command("shop setup --pace={each("0s", "-1m", "soon")} renew").exit_code == 2
    expect read_file("shop/setup.json") == saved
  })
}

test "a renewal counts however it ended, and a sign-in neither clears nor restarts the pace" {
  signed_in(() => {
    set_up_with("--pace 5m")
    kill_during_renewal(each(:normal, :slow, :loses_reply, :prints(`{"refresh_token":"next"}`)))
    wait(500ms)
    expect_pace(299)
    wait(2s)
    sign_in_with(reply("fresh"))
    expect_pace(297)
  })
}

test "an unsent renewal doesn't count, and the one before it still does" {
  signed_in(() => {
    renew_under("--pace 5m")
    kill_during_renewal(each(:offline, :broken))
    wait(59.5s)
    expect_pace(0)
    set_up_with("--pace 2h")
    expect_pace(3540)
  })
}

// Leaves access-2 as the current token, just renewed, under a pace of five minutes.
fn drop_two_tokens() {
  for number in 0..2 {
    expect complain("access-{number}") == gives("dropped")
    expect complain("access-{number}") == gives("not current")
    expect run_command("shop get --for 1us") == gives("access-{number + 1}")
  }

  set_up_with("--pace 5m")
  expect_pace(300, dropped: 2)
}

test "a run of dropped tokens ends when an expired one is dropped" {
  signed_in(() => {
    drop_two_tokens()
    wait(1h)
    expect_pace(0, dropped: 2)
    expect complain("access-2") == gives("dropped")
    expect_pace(0)
  })
}

test "a run of dropped tokens ends when a renewal replaces one that wasn't dropped" {
  signed_in(() => {
    drop_two_tokens()
    wait(each(30m, 2h))
    expect run_command("shop get --for 45m") == gives("access-3")
    expect_pace(300)
  })
}

test "a run of dropped tokens ends with a sign-in, if that changes the login" {
  signed_in(() => {
    drop_two_tokens()
    expect run_command("shop sign-in", input: reply("1")) == refuses(:already_spent)
    sign_in_with(reply("2"))
    expect_pace(300, dropped: 2)
    sign_in_with(reply("fresh"))
    expect_pace(300)
  })
}

test "a run of dropped tokens outlasts a reply that has no access token" {
  signed_in(() => {
    expect complain("access-0") == gives("dropped")
    Market.behavior = :prints(`{"refresh_token":"renewal-1"}`)
    expect run_command("shop get --for 1m") == refuses(:no_access_token)
    Market.behavior = :normal
    expect run_command("shop get --for 1m") == gives("access-2")
    set_up_with("--pace 5m")
    expect_pace(300, dropped: 1)
  })
}

test "jobs that need a renewal too soon wait for the pace, and then share one" {
  signed_in(() => {
    renew_under("--pace 30m")
    wait(29m + 55s)
    jobs = [0, 1, 2].map(_ => start_command("shop get --for 45m"))
    wait(4s)
    expect run_command("shop status").stdout.contains("s, 3 waiting to renew it")
    expect Market.spent == ["renewal-0"]
    for job in jobs {
      expect job.wait_for_exit(2s) == 0 and job.stdout() == "access-2\n"
    }

    expect Market.spent == ["renewal-0", "renewal-1"]
  })
}

test "a job whose wait runs out is told how long the pace has left, even with no token" {
  signed_in(() => {
    renew_under("--pace 2h")
    wait(1h)
    if each(false, true) { expect complain("access-1") == gives("dropped") }
    expect run_command("shop get --for 1m --wait 0s") == too_soon(3600)
    expect run_command("shop run --for 1m --wait 5s job") == too_soon(3595)
    expect Market.spent == ["renewal-0"]
  })
}

test "a job is told the seconds left of even the longest pace" {
  signed_in(() => {
    renew_under("--pace 300000000h")
    wait(1h)
    expect run_command("shop get --for 1m --wait 0s") == too_soon(299_999_999 * 3600)
  })
}

test "the pace is named while it forbids the renewal, and not once only a hold does" {
  signed_in(() => {
    renew_under("--pace 20m")
    expect run_command("shop get --for 30m") == gives("access-1")
    wait(19m + 58s)
    expect run_command("shop get --for 45m --wait 0s") == too_soon(2)
    expect run_command("shop get --for 45m --wait 3s") == refuses(:busy)
  })
}

test "the pace is still named if the wait runs out while another command has the lock" {
  signed_in(() => {
    renew_under("--pace 40m")
    wait(30m)
    job = start_command("shop get --for 45m --wait 5s")
    wait(1s)
    _lock = lock_shop()
    expect job.wait_for_exit(5s) == 75 and job.stderr() == too_soon(595).stderr
  })
}

test "a job that waits for the pace notices a sign-in or a new setup" {
  signed_in(() => {
    waiter = start_paced_waiter()
    (command, input, token): (Text, Text, Text) = each(
      ("sign-in", reply("fresh"), "access-fresh"),
      ("setup --pace 30m renew", "", "access-2"),
      ("setup renew", "", "access-2"),
    )
    expect run_command("shop {command}", input: input) == CommandResult {}
    expect waiter.wait_for_exit(1s) == 0 and waiter.stdout() == "{token}\n"
  })
}

test "a job that no renewal could help doesn't wait for the pace" {
  signed_in(() => {
    renew_under("--pace 5m")
    expect run_command("shop get --for 2h") == refuses(:job_too_long)
    expect_pace(300)
    wait(1h)
    (conduct, problem): (market.Conduct, Problem) = each(
      (:loses_reply, :renewal_lost),
      (:prints(`{"refresh_token":"renewal-0"}`), :no_renewal_token),
    )
    Market.behavior = conduct
    for _ in 0..2 { expect run_command("shop get --for 1m") == refuses(problem) }
    expect_pace(300)
    expect run_command("shop status").exit_code == 77
  })
}

test "an unsent renewal can be tried again at once under a pace" {
  signed_in(() => {
    renew_under("--pace 5m")
    wait(1h)
    Market.behavior = each(:offline, :broken)
    expect run_command("shop get --for 1m") == refuses(:not_sent)
    Market.behavior = :normal
    expect run_command("shop get --for 1m --wait 0s") == gives("access-2")
  })
}

test "while a script waits, a new job gets the token if it ends before the renewal can begin" {
  signed_in(() => {
    (pace, hold) = each(("40m", "1us"), ("40m", "35m"), ("35m", "40m"))
    renew_under("--pace {pace}")
    expect run_command("shop get --for {hold}") == gives("access-1")
    wait(30m)
    waiter = start_command("shop get --for 45m")
    wait(1s)
    expect run_command("shop get --for 9m58s --wait 1s") == gives("access-1")
    expect run_command("shop get --for 10m --wait 1s")
      == too_soon(if pace == "40m" { 598 } else { 298 })
    move_clock(9m + 55s)
    expect run_command("shop get --for 10m") == gives("access-2")
    expect waiter.wait_for_exit(1s) == 0 and waiter.stdout() == "access-2\n"
  })
}

test "the pace holds up no covered job once its waiter has gone" {
  signed_in(() => {
    start_paced_waiter().signal(:kill)
    expect run_command("shop get --for 20m --wait 1s") == gives("access-1")
  })
}

test "the pace holds up no covered job if tokens overlap, even once it's over" {
  signed_in(() => {
    waiter = start_paced_waiter("--overlap")
    suspend(waiter)
    wait(each(0s, 10m))
    expect run_command("shop get --for 15m --wait 0s") == gives("access-1")
    expect Market.spent == ["renewal-0"]
  })
}

test "a broken script has its way after 5, 10, 20, 40, 80 and 80 minutes" {
  signed_in(() => {
    renew_under("--pace 5m")
    for dropped, minutes in [5, 10, 20, 40, 80, 80] {
      (current, next) = ("access-{dropped + 1}", "{dropped + 2}")
      expect complain(current) == kept(60 * minutes)
      wait(1m * minutes - 1s)
      expect complain(current) == kept(1)
      wait(1s)
      expect complain(current) == gives("dropped")
      Market.behavior = :prints(reply(next).replace("3600", "7200"))
      expect run_command("shop get --for 1m --wait 0s") == gives("access-{next}")
      expect_pace(300, dropped + 1)
    }
  })
}

test "complaints during the grace change nothing, and aren't acted on later" {
  signed_in(() => {
    renew_under("--pace 5m")
    expect run_command("shop get --for 30m") == gives("access-1")
    saved = read_file("shop/login.json")
    results = simulate(only: [], () => tasks.map_index(3, _ => complain("access-1")))
    expect results.all(result => result.exit_code == 75 and result.stdout == "kept\n")
    expect complain("access-0") == gives("not current")
    expect read_file("shop/login.json") == saved
    wait(20m)
    expect run_command("shop get --for 1m") == gives("access-1")
    expect run_command("shop get --for 45m --wait 0s") == refuses(:busy)
  })
}

test "a token is only kept until it expires, however long the pace" {
  signed_in(() => {
    renew_under("--pace {each("2h", "300000000h")}")
    expect complain("access-1") == kept(3600)
    wait(1h)
    expect complain("access-1") == gives("dropped")
  })
}

test "a complaint has no grace until a renewal may have been sent" {
  signed_in(() => {
    set_up_with("--pace 5m")
    (conduct, answer): (market.Conduct, CommandResult) =
      each((:offline, gives("dropped")), (:broken, gives("dropped")), (:loses_reply, kept(300)))
    Market.behavior = conduct
    expect run_command("shop get --for 1h").stdout == ""
    expect complain("access-0") == answer
  })
}

test "a sign-in's token has the grace and the pace of the renewal before it" {
  signed_in(() => {
    set_up_with("--pace 1h")
    sign_in_with(`{"refresh_token":"r0"}`)
    Market.behavior = :prints(`{"access_token":"a1","refresh_token":"r1","expires_in":7200}`)
    expect run_command("shop get --for 1m --wait 0s") == gives("a1")
    expect complain("a1\n") == kept(3600)
    input = `{"access_token":"b0","refresh_token":"s0","expires_in":300}`
    sign_in_with(input)
    expect complain("b0\n") == kept(300)
    expect run_command("shop get --for 10m --wait 1s") == too_soon(3599)
    set_up_with("--pace 4s")
    Market.behavior = :prints(`{"access_token":"b1","refresh_token":"s1","expires_in":7200}`)
    expect run_command("shop get --for 10m") == gives("b1")
    expect Market.spent == ["r0", "s0"]
  })
}

// A sign-in with no access token makes the next job need a renewal, whatever was left of the login.
fn ask_after_sign_in() -> CommandResult {
  wait(2m)
  sign_in_with(`{"refresh_token":"fresh"}`)
  run_command("shop get --for 1m --wait 0s")
}

test "whatever fails while two scripts renew and complain, the marketplace sees one renewal" {
  set_time_limit(120s)
  signed_in(() => {
    set_up_with("--pace 24h")
    wait(1h)
    _ = simulate(() => tasks.map_index(2, _ => {
      _ = run_command("shop get --for 1m --wait 1s")
      expect complain("access-1").stdout != "dropped\n"
    }))

    result = ask_after_sign_in()
    expect result == gives("access-1") or result.stderr.contains("--pace")
    expect Market.spent.size <= 1
  })
}

test "a renewal counts if it was sent, wherever its helper is killed or loses power" {
  set_time_limit(120s)
  signed_in(() => {
    set_up_with("--pace 1h")
    wait(1h)
    has_power = each(true, false)
    helper = start_command("shop get --for 1m")
    interrupt_anywhere(helper, () => if has_power { helper.signal(:kill) } else { power_loss() })
    wait(1s)
    was_sent = not Market.spent.is_empty()
    result = ask_after_sign_in()
    if was_sent {
      expect result.exit_code == 75 and result.stderr.contains("--pace")
    }

    // A power cut can also lose the evidence that nothing was sent.
    if has_power and not was_sent { expect result == gives("access-1") }
    expect Market.spent.size <= 1
  })
}

test "a sign-out ends the login, and keeps the setup for the next sign-in" {
  signed_in(() => {
    set_up_with("--lifetime 30m")
    sign_in_with(`{"refresh_token":"r0"}`)
    Market.behavior = :prints(`{"access_token":"a1","refresh_token":"r1","expires_in":7200}`)
    expect run_command("shop get --for 1h") == gives("a1")
    end_login()
    expect_signed_out()
    expect run_command("shop run --for 1m job") == refuses(:no_renewal_token)
    expect complain("a1") == gives("not current")

    // The hour's hold has gone too.
    sign_in_with(`{"refresh_token":"s0"}`)
    Market.behavior = :prints(`{"access_token":"b1","refresh_token":"s1"}`)
    expect run_command("shop get --for 20m --wait 0s") == gives("b1")
    expect Market.spent == ["r0", "s0"]
  })
}

test "a sign-out succeeds if there was no login, or a sign-in was already needed" {
  signed_in(() => {
    set_up_with("", folder: "other")
    expect run_command("other sign-out") == gives("signed out")
    Market.behavior = :loses_reply
    expect run_command("shop get --for 1h") == refuses(:renewal_lost)
    for _ in 0..2 {
      end_login()
      expect_signed_out()
    }
  })
}

test "a sign-out takes no options, and doesn't wait for input" {
  signed_in(() => {
    expect run_command("shop sign-out {each("now", "--wait 1s")}").exit_code == 2
    expect run_command("shop get --for 1m") == gives("access-0")
    expect start_command("shop sign-out").wait_for_exit(1s) == 0
  })
}

test "a sign-out doesn't wait for a hold, and a job that was waiting is asked to sign in" {
  signed_in(() => {
    waiter = if each(false, true) { start_paced_waiter() } else { start_waiter() }
    expect start_command("shop sign-out").wait_for_exit(1s) == 0
    expect waiter.wait_for_exit(1s) == 77 and waiter.stdout() == ""
  })
}

test "a job that was waiting at a sign-out doesn't run against the next account" {
  signed_in(() => {
    wait(30m)
    expect run_command("shop get --for 20m") == gives("access-0")
    job = start_command("shop run --for 40m job")
    wait(1s)
    end_login()
    sign_in_with(reply("other"))
    expect job.wait_for_exit(1s) == 77
  })
}

type Obstacle = hold | pace | renewal | lock

// Starts a job that has to wait, and suspends it between turns, so that it misses what comes next.
fn suspend_job_behind(obstacle: Obstacle) -> HostProcess {
  match obstacle {
    :hold => expect run_command("shop get --for 59m") == gives("access-0")
    :pace => renew_under("--pace 2h")
    :renewal => kill_during_renewal(:slow)
    :lock => {}
  }

  if obstacle is :hold | :pace { wait(30m) }
  var lock = if obstacle is :lock { some(lock_shop()) } else { none }
  job = start_command("shop get --for 45m")
  wait(1s)
  if lock is none { lock = lock_shop() }
  job.signal(:stop)
  _ = take lock
  job
}

test "whatever a job waits for, it gets a sign-in's token just if no sign-out came meanwhile" {
  set_time_limit(120s)
  signed_in(() => {
    // The folder may have been signed out of before.
    if each(false, true) {
      end_login()
      sign_in_with(reply("0"))
    }

    obstacle = each(Obstacle.all)
    job = suspend_job_behind(obstacle)
    sign_outs = each(0..=2)
    for _ in 0..sign_outs { end_login() }

    // The same reply will do again if its renewal token wasn't spent.
    name = if sign_outs > 0 and Market.spent.is_empty() { each("0", "other") } else { "other" }
    sign_in_with(reply(name))
    job.signal(:cont)
    expect (job.wait_for_exit(1s), job.stdout())
      == if sign_outs > 0 { (77, "") } else { (0, "access-other\n") }
    expect run_command("shop get --for 45m") == gives("access-{name}")
  })
}

test "wherever a sign-out has got to as a job starts, that job misses the next sign-in" {
  set_time_limit(120s)
  signed_in(() => {
    renew_under("")
    elapsed = each(0..=last_operation)
    leaving = start_command("shop sign-out")
    wait(1ms * elapsed)
    if leaving.stdout() != "" { return }
    expect elapsed < last_operation  // So no moment was left out.
    leaving.signal(:stop)

    job = start_command("shop get --for 1m")
    wait(1s)
    if job.exit_code() == 0 { return }  // It had its turn before the sign-out.
    job.signal(:stop)
    leaving.signal(:cont)

    // A sign-out that's killed as soon as it has printed its line counts too.
    if each(false, true) {
      for _ in 0..last_operation {
        if leaving.stdout() == "" { wait(1ms) }
      }

      leaving.signal(:kill)
    }

    wait(1s)
    expect leaving.stdout() == "signed out\n"
    sign_in_with(reply("other"))
    job.signal(:cont)
    expect job.wait_for_exit(1s) == 77 and job.stdout() == ""
    expect run_command("shop get --for 1m") == gives("access-other")
  })
}

test "a job that starts after a sign-out is served if a sign-in comes before its turn" {
  signed_in(() => {
    end_login()
    job = suspend_job_behind(:lock)
    sign_in_with(reply("other"))
    job.signal(:cont)
    expect job.wait_for_exit(1s) == 0 and job.stdout() == "access-other\n"
  })
}

test "a job that was waiting at a sign-out isn't told to try again if it never gets a turn" {
  signed_in(() => {
    lock = lock_shop()
    job = start_command("shop get --for 1m --wait 5s")
    wait(1s)
    job.signal(:stop)
    _ = take lock
    end_login()
    if each(false, true) { sign_in_with(reply("other")) }

    _lock = lock_shop()
    job.signal(:cont)
    expect job.wait_for_exit(10s) == 77
  })
}

test "a sign-out waits its turn behind a script that's renewing" {
  signed_in(() => {
    Market.behavior = :slow
    wait(1h)
    job = start_command("shop get --for 1m")
    wait(1s)
    leaving = start_command("shop sign-out")
    wait(8s)
    expect leaving.stdout() == ""
    expect job.wait_for_exit(2s) == 0 and job.stdout() == "access-1\n"
    expect leaving.wait_for_exit(2s) == 0
    expect_signed_out()
  })
}

test "a sign-out gives up on a renewal that's running, and its reply is never adopted" {
  signed_in(() => {
    set_up_with("--timeout {each("1m", "500ms")}")
    kill_during_renewal(:slow)
    expect start_command("shop sign-out").wait_for_exit(1s) == 0
    wait(1m)
    expect_signed_out()
    sign_in_with(reply("fresh"))
    expect run_command("shop get --for 1m") == gives("access-fresh")
  })
}

test "a renewal that may have been sent is still spent, and still paces, after a sign-out" {
  signed_in(() => {
    set_up_with("--pace 5m")
    kill_during_renewal(each(:normal, :slow, :loses_reply, :offline))
    wait(500ms)
    end_login()
    wait(1m)
    expect run_command("shop sign-in", input: reply("0")) == refuses(:already_spent)
    sign_in_with(`{"refresh_token":"fresh"}`)
    expect run_command("shop get --for 1m --wait 0s") == too_soon(239)
  })
}

test "a renewal that's shown to be unsent by the time of a sign-out leaves no trace" {
  signed_in(() => {
    set_up_with("--pace 5m")
    kill_during_renewal(:offline)
    wait(1m)
    end_login()
    sign_in_with(`{"refresh_token":"renewal-0"}`)
    expect run_command("shop get --for 1m --wait 0s") == gives("access-1")
  })
}

test "a sign-out removes the output of renewals, and leaves the seller's files and the setup" {
  signed_in(() => {
    renew_under("")
    kill_during_renewal(each(:normal, :loses_reply))
    setup = read_file("shop/setup.json")
    for name in ["notes", "renewal-old.log"] { write_file("shop/{name}", "mine") }
    end_login()
    expect_no_token_in_files()
    expect (io.list_names("shop") catch _ { [] })
      == ["login.json", "notes", "renewal-old.log", "setup.json"]
    expect read_file("shop/notes") == "mine" and read_file("shop/setup.json") == setup
  })
}

type Planted = nothing | file | empty_folder | full_folder

fn plant(name: Str, planted: Planted) {
  match planted {
    :nothing => {}
    :file => write_file("shop/{name}", "mine")
    :empty_folder => io.make_folders("shop/{name}") catch _ { panic("the folder is ours") }
    :full_folder => write_file("shop/{name}/note", "mine")
  }
}

fn is_intact(name: Str, planted: Planted) -> Bool {
  kind = (io.stat("shop/{name}") catch _ { none })?.kind
  match planted {
    :nothing => kind is none
    :file => read_file("shop/{name}") == "mine"
    :empty_folder => kind == :folder
    :full_folder => read_file("shop/{name}/note") == "mine"
  }
}

test "whatever has a renewal's or a draft's name, it's only removed if the rule makes it ours" {
  set_time_limit(120s)
  signed_in(() => {
    renew_under("")
    (as_reply, as_log) = (each(Planted.all), each(Planted.all))
    as_draft: Planted = each(:nothing, :empty_folder, :full_folder)
    draft = ".login.json.49b54b82f1ecb566{each("", "-2")}.saving~"
    plant("renewal-7.reply", as_reply)
    plant("renewal-7.log", as_log)
    plant("renewal-70.log", :file)
    plant(draft, as_draft)
    if each(false, true) {
      wait(1h)
      expect run_command("shop get --for 1m") == gives("access-2")
      expect count_files_containing("access-1") == 0
    } else {
      end_login()
      expect_no_token_in_files()
    }

    is_log_ours = as_log is :file and as_reply is :file
    expect is_intact("renewal-7.reply", if as_reply is :file { :nothing } else { as_reply })
    expect is_intact("renewal-7.log", if is_log_ours { :nothing } else { as_log })
    expect is_intact("renewal-70.log", :file) and is_intact(draft, as_draft)
  })
}

// A log that outlasted its reply would be taken for the seller's, and kept for good.
test "whatever fails while a log with a token is being removed, the next sign-out leaves none" {
  set_time_limit(120s)
  signed_in(() => {
    renew_under("")
    for name in io.list_names("shop") catch _ { [] } {
      if name.ends_with(".log") { write_file("shop/{name}", reply("1")) }
    }

    wait(1h)
    command = each("sign-out", "get --for 1m")
    _ = simulate(() => run_command("shop {command}"))
    wait(1m)
    end_login()
    expect_nothing_left()
  })
}

test "a sign-out removes a draft of the login that later saves pass over" {
  signed_in(() => {
    write_file("shop/.login.json.49b54b82f1ecb566-2.saving~", read_file("shop/login.json") else "")
    end_login()
    expect_no_token_in_files()
  })
}

test "wherever a sign-out is killed or loses power, running it again finishes the job" {
  set_time_limit(120s)
  signed_in(() => {
    kill_during_renewal(:slow)
    wait(1m)
    has_power = each(true, false)
    leaving = start_command("shop sign-out")
    interrupt_anywhere(leaving, () => if has_power { leaving.signal(:kill) } else { power_loss() })
    if leaving.stdout() != "signed out\n" { end_login() }
    expect_nothing_left()
  })
}

test "whatever fails during a sign-out, it only says that it's done if it is" {
  set_time_limit(120s)
  signed_in(() => {
    renew_under("")
    if simulate(() => run_command("shop sign-out")).stdout != "signed out\n" { end_login() }
    expect_nothing_left()
  })
}

test "a sign-out leaves no token behind, wherever a renewal's helper was killed before it" {
  set_time_limit(120s)
  signed_in(() => {
    renew_under("")
    wait(1h)
    helper = start_command("shop get --for 1m")
    interrupt_anywhere(helper, () => helper.signal(:kill))
    wait(1s)
    end_login()
    expect_nothing_left()
  })
}

test "scripts that race a sign-out can't bring the login back" {
  signed_in(() => {
    renew_under("")
    _ = simulate(only: [], () => tasks.map_index(3, index => {
      if index == 1 {
        end_login()
        expect_signed_out()
      } else {
        expect complain("access-1").exit_code == 0
        result = run_command("shop get --for 1m")
        expect result == gives("access-2") or result == refuses(:no_renewal_token)
      }
    }))

    expect_nothing_left()
  })
}

test "a run of dropped tokens ends with a sign-out" {
  signed_in(() => {
    drop_two_tokens()
    end_login()
    expect_pace(300)
  })
}

type Event =
  | short_job
  | long_job
  | endless_job
  | pause
  | long_pause
  | complaint(age: Age)
  | broken_command
  | mended_command
  | new_setup(PaceOption)
  | new_sign_in
  | sign_out

table PaceOption | seconds: Int? {
  lifted         | none
  short          | 310
  long           | 4010
}

type Age = Int where 0 <= it <= 2

type Events = List<Event> where it.size <= 30

// The spec's rules, in seconds. Tokens are numbered in the order that they're issued.
type Model {
  now: Int = 0,
  number: Int = 0,
  expiry: Int = 3600,
  held_until: Int = 0,
  is_broken: Bool = false,
  is_renewed: Bool = false,  // The token came from a renewal, and not from a sign-in.
  is_dropped: Bool = false,
  is_signed_out: Bool = false,
  pace: Int? = none,
  renewed_at: Int? = none,
  dropped_in_a_row: Int = 0,
}

fn Model.time_to(self, paces: Int) -> Int {
  (some(pace), some(start)) = (@pace, @renewed_at) else return 0
  max(start + paces * pace - @now, 0)
}

fn Model.ask(edit self, length: Int) -> CommandResult {
  if @is_signed_out { return refuses(:no_renewal_token) }
  if @now + length > @expiry {
    if length > 3600 and @is_renewed and @now < @expiry { return refuses(:job_too_long) }
    if @time_to(1) > 0 { return too_soon(@time_to(1)) }
    if @now < @held_until { return refuses(:busy) }
    if @is_broken { return refuses(:not_sent) }
    @number += 1
    @expiry = @now + 3600
    @renewed_at = @now
    if not @is_dropped { @dropped_in_a_row = 0 }
    (@is_renewed, @is_dropped) = (true, false)
    if length > 3600 { return refuses(:job_too_long) }
  }

  @held_until = max(@held_until, @now + length)
  gives("access-{@number}")
}

fn Model.complain(edit self, age: Age) -> CommandResult {
  if age > 0 or @is_dropped or @is_signed_out { return gives("not current") }
  if @now < @expiry {
    grace_left = @time_to([1, 2, 4, 8].get(@dropped_in_a_row) else 16)
    if grace_left > 0 { return kept(min(grace_left, @expiry - @now)) }
    @dropped_in_a_row += 1
  } else {
    @dropped_in_a_row = 0
  }

  (@expiry, @held_until, @is_dropped) = (0, 0, true)
  gives("dropped")
}

// The sign-in's access token has the same number as the one before it.
fn Model.sign_in(edit self) {
  (@expiry, @held_until, @dropped_in_a_row) = (@now + 3600, 0, 0)
  (@is_renewed, @is_dropped, @is_signed_out) = (false, false, false)
}

fn Model.sign_out(edit self) {
  (@is_signed_out, @held_until, @dropped_in_a_row) = (true, 0, 0)
}

// No job, pace or grace ends just as a pause does, so the moments that the commands themselves take
// decide nothing.
test "any run of jobs, pauses and complaints matches a plain model" (
  first: PaceOption,
  events: Events,
) {
  set_time_limit(120s)
  signed_in(() => {
    var model = Model {}
    for index, event in [Event.new_setup(first)] + events {
      match event {
        :short_job | :long_job | :endless_job => {
          length = match event {
            :short_job => 630
            :long_job => 2430
            else => 7230
          }

          expect run_command("shop get --wait 0s --for {length}s") == model.ask(length)
        }
        :pause | :long_pause => {
          seconds = if event is :pause { 600 } else { 1500 }
          wait(1s * seconds, jumps: 1)
          model.now += seconds
        }
        :complaint(age) => {
          expect complain("access-{model.number - age}") == model.complain(age)
        }
        :new_setup(pace) => {
          model.pace = pace.seconds
          set_up_with(if pace.seconds is some(seconds) { "--pace {seconds}s" } else { "" })
        }
        :new_sign_in => {
          input = reply("{model.number}").replace("renewal-", "sign-in-{index}-")
          sign_in_with(input)
          model.sign_in()
        }
        :sign_out => {
          end_login()
          model.sign_out()
        }
        :broken_command | :mended_command => {
          model.is_broken = event is :broken_command
          Market.behavior = if model.is_broken { :broken } else { :normal }
        }
      }

      expect Market.spent.size == model.number
      if model.pace is not none { expect_pace(model.time_to(1), model.dropped_in_a_row) }
    }
  })
}
