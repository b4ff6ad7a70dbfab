// Runs the real main on a simulated machine. Most tests that do so are in tests/, by subject.
import exec
import io
import tasks
import server/scenarios {
  CommandResult, HostProcess, count_files_containing, power_loss, read_file, run_command,
  start_command, wait, write_file,
}
import ./market { FakeMarket, Market, reply }
import ./tests/helpers {
  complain, end_login, expect_no_token_in_files, expect_nothing_left, expect_pace,
  expect_signed_out, gives, interrupt_anywhere, kept, kill_during_renewal, last_operation,
  lock_shop, refuses, renew_under, set_up_with, sign_in_with, start_paced_waiter, start_waiter,
  too_soon,
}

with scenarios, Market = FakeMarket {}

// A simulated process can't pass on its input, so here a launcher does its copier's work.
fn run_other(program: Str) -> u8 {
  if program == "/proc/self/exe" { copier.copy_input() } else { market.renewal_command() }
}

// Plays the scene in the folder `shop`, whose tokens are access-0 and renewal-0, with an hour left.
pub fn signed_in(scene: fn()) {
  scenarios.run(main, autostart: false, other_programs: name => run_other(name), () => {
    set_up_with("")
    sign_in_with(reply("0"))
    scene()
  })
}

test "a token is renewed only once it no longer covers the job" {
  signed_in(() => {
    wait(1m)
    expect run_command("shop get --for 58m") == gives("access-0")
    wait(58m)
    expect run_command("shop get --for 59m") == gives("access-1")
    wait(2h)
    expect run_command("shop get --for 1m") == gives("access-2")
    expect Market.spent == ["renewal-0", "renewal-1"]
  })
}

test "a job has to declare a length" {
  signed_in(() => {
    expect run_command("shop get {each("", "--for 0s", "--for=-1m")}").exit_code == 2
  })
}

test "a folder that's open to others is refused" {
  scenarios.run(main, autostart: false, files: [("open/notes", "")], () => {
    expect run_command("open get --for 1m") == refuses(:not_private)
  })
}

test "a folder has to be set up first" {
  scenarios.run(main, autostart: false, () => {
    expect run_command("shop sign-in", input: reply("0")) == refuses(:not_set_up)
    expect run_command("shop sign-out") == refuses(:not_set_up)
  })
}

test "setting up again keeps the login, and a missing command is refused" {
  signed_in(() => {
    expect run_command("shop setup --timeout 5s renew --verbose") == CommandResult {}
    expect read_file("shop/setup.json") is some(saved) and saved.contains(`["--verbose"]`)
    Exec.only_scripts = true
    expect run_command("shop setup missing") == refuses(:cannot_start)
    expect run_command("shop get --for 1m") == gives("access-0")
  })
}

test "only the latest attempt's files are kept" {
  signed_in(() => {
    for number in 1..=2 {
      wait(1h)
      expect run_command("shop get --for 1m") == gives("access-{number}")
    }

    expect count_files_containing("access-1") == 0
  })
}

test "a sign-out ends the login, and keeps the setup for the next sign-in" {
  signed_in(() => {
    set_up_with("--lifetime 30m")
    sign_in_with(`{"refresh_token":"r0"}`)
    Market.behavior = :prints(`{"access_token":"a1","refresh_token":"r1","expires_in":7200}`)
    expect run_command("shop get --for 1h") == gives("a1")
    end_login()
    expect_signed_out()
    expect run_command("shop run --for 1m job") == refuses(:no_renewal_token)
    expect complain("a1") == gives("not current")

    // The hour's hold has gone too.
    sign_in_with(`{"refresh_token":"s0"}`)
    Market.behavior = :prints(`{"access_token":"b1","refresh_token":"s1"}`)
    expect run_command("shop get --for 20m --wait 0s") == gives("b1")
    expect Market.spent == ["r0", "s0"]
  })
}

test "a sign-out succeeds if there was no login, or a sign-in was already needed" {
  signed_in(() => {
    set_up_with("", folder: "other")
    expect run_command("other sign-out") == gives("signed out")
    Market.behavior = :loses_reply
    expect run_command("shop get --for 1h") == refuses(:renewal_lost)
    for _ in 0..2 {
      end_login()
      expect_signed_out()
    }
  })
}

test "a sign-out takes no options, and doesn't wait for input" {
  signed_in(() => {
    expect run_command("shop sign-out {each("now", "--wait 1s")}").exit_code == 2
    expect run_command("shop get --for 1m") == gives("access-0")
    expect start_command("shop sign-out").wait_for_exit(1s) == 0
  })
}

test "a sign-out doesn't wait for a hold, and a job that was waiting is asked to sign in" {
  signed_in(() => {
    waiter = if each(false, true) { start_paced_waiter() } else { start_waiter() }
    expect start_command("shop sign-out").wait_for_exit(1s) == 0
    expect waiter.wait_for_exit(1s) == 77 and waiter.stdout() == ""
  })
}

test "a job that was waiting at a sign-out doesn't run against the next account" {
  signed_in(() => {
    wait(30m)
    expect run_command("shop get --for 20m") == gives("access-0")
    job = start_command("shop run --for 40m job")
    wait(1s)
    end_login()
    sign_in_with(reply("other"))
    expect job.wait_for_exit(1s) == 77
  })
}

type Obstacle = hold | pace | renewal | lock

// Starts a job that has to wait, and suspends it between turns, so that it misses what comes next.
fn suspend_job_behind(obstacle: Obstacle) -> HostProcess {
  match obstacle {
    :hold => expect run_command("shop get --for 59m") == gives("access-0")
    :pace => renew_under("--pace 2h")
    :renewal => kill_during_renewal(:slow)
    :lock => {}
  }

  if obstacle is :hold | :pace { wait(30m) }
  var lock = if obstacle is :lock { some(lock_shop()) } else { none }
  job = start_command("shop get --for 45m")
  wait(1s)
  if lock is none { lock = lock_shop() }
  job.signal(:stop)
  _ = take lock
  job
}

test "whatever a job waits for, it gets a sign-in's token just if no sign-out came meanwhile" {
  set_time_limit(120s)
  signed_in(() => {
    // The folder may have been signed out of before.
    if each(false, true) {
      end_login()
      sign_in_with(reply("0"))
    }

    obstacle = each(Obstacle.all)
    job = suspend_job_behind(obstacle)
    sign_outs = each(0..=2)
    for _ in 0..sign_outs { end_login() }

    // The same reply will do again if its renewal token wasn't spent.
    name = if sign_outs > 0 and Market.spent.is_empty() { each("0", "other") } else { "other" }
    sign_in_with(reply(name))
    job.signal(:cont)
    expect (job.wait_for_exit(1s), job.stdout())
      == if sign_outs > 0 { (77, "") } else { (0, "access-other\n") }
    expect run_command("shop get --for 45m") == gives("access-{name}")
  })
}

test "wherever a sign-out has got to as a job starts, that job misses the next sign-in" {
  set_time_limit(120s)
  signed_in(() => {
    renew_under("")
    elapsed = each(0..=last_operation)
    leaving = start_command("shop sign-out")
    wait(1ms * elapsed)
    if leaving.stdout() != "" { return }
    expect elapsed < last_operation  // So no moment was left out.
    leaving.signal(:stop)

    job = start_command("shop get --for 1m")
    wait(1s)
    if job.exit_code() == 0 { return }  // It had its turn before the sign-out.
    job.signal(:stop)
    leaving.signal(:cont)

    // A sign-out that's killed as soon as it has printed its line counts too.
    if each(false, true) {
      for _ in 0..last_operation {
        if leaving.stdout() == "" { wait(1ms) }
      }

      leaving.signal(:kill)
    }

    wait(1s)
    expect leaving.stdout() == "signed out\n"
    sign_in_with(reply("other"))
    job.signal(:cont)
    expect job.wait_for_exit(1s) == 77 and job.stdout() == ""
    expect run_command("shop get --for 1m") == gives("access-other")
  })
}

test "a job that starts after a sign-out is served if a sign-in comes before its turn" {
  signed_in(() => {
    end_login()
    job = suspend_job_behind(:lock)
    sign_in_with(reply("other"))
    job.signal(:cont)
    expect job.wait_for_exit(1s) == 0 and job.stdout() == "access-other\n"
  })
}

test "a job that was waiting at a sign-out isn't told to try again if it never gets a turn" {
  signed_in(() => {
    lock = lock_shop()
    job = start_command("shop get --for 1m --wait 5s")
    wait(1s)
    job.signal(:stop)
    _ = take lock
    end_login()
    if each(false, true) { sign_in_with(reply("other")) }

    _lock = lock_shop()
    job.signal(:cont)
    expect job.wait_for_exit(10s) == 77
  })
}

test "a sign-out waits its turn behind a script that's renewing" {
  signed_in(() => {
    Market.behavior = :slow
    wait(1h)
    job = start_command("shop get --for 1m")
    wait(1s)
    leaving = start_command("shop sign-out")
    wait(8s)
    expect leaving.stdout() == ""
    expect job.wait_for_exit(2s) == 0 and job.stdout() == "access-1\n"
    expect leaving.wait_for_exit(2s) == 0
    expect_signed_out()
  })
}

test "a sign-out gives up on a renewal that's running, and its reply is never adopted" {
  signed_in(() => {
    set_up_with("--timeout {each("1m", "500ms")}")
    kill_during_renewal(:slow)
    expect start_command("shop sign-out").wait_for_exit(1s) == 0
    wait(1m)
    expect_signed_out()
    sign_in_with(reply("fresh"))
    expect run_command("shop get --for 1m") == gives("access-fresh")
  })
}

test "a renewal that may have been sent is still spent, and still paces, after a sign-out" {
  signed_in(() => {
    set_up_with("--pace 5m")
    kill_during_renewal(each(:normal, :slow, :loses_reply, :offline))
    wait(500ms)
    end_login()
    wait(1m)
    expect run_command("shop sign-in", input: reply("0")) == refuses(:already_spent)
    sign_in_with(`{"refresh_token":"fresh"}`)
    expect run_command("shop get --for 1m --wait 0s") == too_soon(239)
  })
}

test "a renewal that's shown to be unsent by the time of a sign-out leaves no trace" {
  signed_in(() => {
    set_up_with("--pace 5m")
    kill_during_renewal(:offline)
    wait(1m)
    end_login()
    sign_in_with(`{"refresh_token":"renewal-0"}`)
    expect run_command("shop get --for 1m --wait 0s") == gives("access-1")
  })
}

test "a sign-out removes the output of renewals, and leaves the seller's files and the setup" {
  signed_in(() => {
    renew_under("")
    kill_during_renewal(each(:normal, :loses_reply))
    setup = read_file("shop/setup.json")
    for name in ["notes", "renewal-old.log"] { write_file("shop/{name}", "mine") }
    end_login()
    expect_no_token_in_files()
    expect (io.list_names("shop") catch _ { [] })
      == ["login.json", "notes", "renewal-old.log", "setup.json"]
    expect read_file("shop/notes") == "mine" and read_file("shop/setup.json") == setup
  })
}

type Planted = nothing | file | empty_folder | full_folder

fn plant(name: Str, planted: Planted) {
  match planted {
    :nothing => {}
    :file => write_file("shop/{name}", "mine")
    :empty_folder => io.make_folders("shop/{name}") catch _ { panic("the folder is ours") }
    :full_folder => write_file("shop/{name}/note", "mine")
  }
}

fn is_intact(name: Str, planted: Planted) -> Bool {
  kind = (io.stat("shop/{name}") catch _ { none })?.kind
  match planted {
    :nothing => kind is none
    :file => read_file("shop/{name}") == "mine"
    :empty_folder => kind == :folder
    :full_folder => read_file("shop/{name}/note") == "mine"
  }
}

test "whatever has a renewal's or a draft's name, it's only removed if the rule makes it ours" {
  set_time_limit(120s)
  signed_in(() => {
    renew_under("")
    (as_reply, as_log) = (each(Planted.all), each(Planted.all))
    as_draft: Planted = each(:nothing, :empty_folder, :full_folder)
    draft = ".login.json.49b54b82f1ecb566{each("", "-2")}.saving~"
    plant("renewal-7.reply", as_reply)
    plant("renewal-7.log", as_log)
    plant("renewal-70.log", :file)
    plant(draft, as_draft)
    if each(false, true) {
      wait(1h)
      expect run_command("shop get --for 1m") == gives("access-2")
      expect count_files_containing("access-1") == 0
    } else {
      end_login()
      expect_no_token_in_files()
    }

    is_log_ours = as_log is :file and as_reply is :file
    expect is_intact("renewal-7.reply", if as_reply is :file { :nothing } else { as_reply })
    expect is_intact("renewal-7.log", if is_log_ours { :nothing } else { as_log })
    expect is_intact("renewal-70.log", :file) and is_intact(draft, as_draft)
  })
}

// A log that outlasted its reply would be taken for the seller's, and kept for good.
test "whatever fails while a log with a token is being removed, the next sign-out leaves none" {
  set_time_limit(120s)
  signed_in(() => {
    renew_under("")
    for name in io.list_names("shop") catch _ { [] } {
      if name.ends_with(".log") { write_file("shop/{name}", reply("1")) }
    }

    wait(1h)
    command = each("sign-out", "get --for 1m")
    _ = simulate(() => run_command("shop {command}"))
    wait(1m)
    end_login()
    expect_nothing_left()
  })
}

test "a sign-out removes a draft of the login that later saves pass over" {
  signed_in(() => {
    write_file("shop/.login.json.49b54b82f1ecb566-2.saving~", read_file("shop/login.json") else "")
    end_login()
    expect_no_token_in_files()
  })
}

test "wherever a sign-out is killed or loses power, running it again finishes the job" {
  set_time_limit(120s)
  signed_in(() => {
    kill_during_renewal(:slow)
    wait(1m)
    has_power = each(true, false)
    leaving = start_command("shop sign-out")
    interrupt_anywhere(leaving, () => if has_power { leaving.signal(:kill) } else { power_loss() })
    if leaving.stdout() != "signed out\n" { end_login() }
    expect_nothing_left()
  })
}

test "whatever fails during a sign-out, it only says that it's done if it is" {
  set_time_limit(120s)
  signed_in(() => {
    renew_under("")
    if simulate(() => run_command("shop sign-out")).stdout != "signed out\n" { end_login() }
    expect_nothing_left()
  })
}

test "a sign-out leaves no token behind, wherever a renewal's helper was killed before it" {
  set_time_limit(120s)
  signed_in(() => {
    renew_under("")
    wait(1h)
    helper = start_command("shop get --for 1m")
    interrupt_anywhere(helper, () => helper.signal(:kill))
    wait(1s)
    end_login()
    expect_nothing_left()
  })
}

test "scripts that race a sign-out can't bring the login back" {
  signed_in(() => {
    renew_under("")
    _ = simulate(only: [], () => tasks.map_index(3, index => {
      if index == 1 {
        end_login()
        expect_signed_out()
      } else {
        expect complain("access-1").exit_code == 0
        result = run_command("shop get --for 1m")
        expect result == gives("access-2") or result == refuses(:no_renewal_token)
      }
    }))

    expect_nothing_left()
  })
}

type Event =
  | short_job
  | long_job
  | endless_job
  | pause
  | long_pause
  | complaint(age: Age)
  | broken_command
  | mended_command
  | new_setup(PaceOption)
  | new_sign_in
  | sign_out

table PaceOption | seconds: Int? {
  lifted         | none
  short          | 310
  long           | 4010
}

type Age = Int where 0 <= it <= 2

type Events = List<Event> where it.size <= 30

// The spec's rules, in seconds. Tokens are numbered in the order that they're issued.
type Model {
  now: Int = 0,
  number: Int = 0,
  expiry: Int = 3600,
  held_until: Int = 0,
  is_broken: Bool = false,
  is_renewed: Bool = false,  // The token came from a renewal, and not from a sign-in.
  is_dropped: Bool = false,
  is_signed_out: Bool = false,
  pace: Int? = none,
  renewed_at: Int? = none,
  dropped_in_a_row: Int = 0,
}

fn Model.time_to(self, paces: Int) -> Int {
  (some(pace), some(start)) = (@pace, @renewed_at) else return 0
  max(start + paces * pace - @now, 0)
}

fn Model.ask(edit self, length: Int) -> CommandResult {
  if @is_signed_out { return refuses(:no_renewal_token) }
  if @now + length > @expiry {
    if length > 3600 and @is_renewed and @now < @expiry { return refuses(:job_too_long) }
    if @time_to(1) > 0 { return too_soon(@time_to(1)) }
    if @now < @held_until { return refuses(:busy) }
    if @is_broken { return refuses(:not_sent) }
    @number += 1
    @expiry = @now + 3600
    @renewed_at = @now
    if not @is_dropped { @dropped_in_a_row = 0 }
    (@is_renewed, @is_dropped) = (true, false)
    if length > 3600 { return refuses(:job_too_long) }
  }

  @held_until = max(@held_until, @now + length)
  gives("access-{@number}")
}

fn Model.complain(edit self, age: Age) -> CommandResult {
  if age > 0 or @is_dropped or @is_signed_out { return gives("not current") }
  if @now < @expiry {
    grace_left = @time_to([1, 2, 4, 8].get(@dropped_in_a_row) else 16)
    if grace_left > 0 { return kept(min(grace_left, @expiry - @now)) }
    @dropped_in_a_row += 1
  } else {
    @dropped_in_a_row = 0
  }

  (@expiry, @held_until, @is_dropped) = (0, 0, true)
  gives("dropped")
}

// The sign-in's access token has the same number as the one before it.
fn Model.sign_in(edit self) {
  (@expiry, @held_until, @dropped_in_a_row) = (@now + 3600, 0, 0)
  (@is_renewed, @is_dropped, @is_signed_out) = (false, false, false)
}

fn Model.sign_out(edit self) {
  (@is_signed_out, @held_until, @dropped_in_a_row) = (true, 0, 0)
}

// No job, pace or grace ends just as a pause does, so the moments that the commands themselves take
// decide nothing.
test "any run of jobs, pauses and complaints matches a plain model" (
  first: PaceOption,
  events: Events,
) {
  set_time_limit(120s)
  signed_in(() => {
    var model = Model {}
    for index, event in [Event.new_setup(first)] + events {
      match event {
        :short_job | :long_job | :endless_job => {
          length = match event {
            :short_job => 630
            :long_job => 2430
            else => 7230
          }

          expect run_command("shop get --wait 0s --for {length}s") == model.ask(length)
        }
        :pause | :long_pause => {
          seconds = if event is :pause { 600 } else { 1500 }
          wait(1s * seconds, jumps: 1)
          model.now += seconds
        }
        :complaint(age) => {
          expect complain("access-{model.number - age}") == model.complain(age)
        }
        :new_setup(pace) => {
          model.pace = pace.seconds
          set_up_with(if pace.seconds is some(seconds) { "--pace {seconds}s" } else { "" })
        }
        :new_sign_in => {
          input = reply("{model.number}").replace("renewal-", "sign-in-{index}-")
          sign_in_with(input)
          model.sign_in()
        }
        :sign_out => {
          end_login()
          model.sign_out()
        }
        :broken_command | :mended_command => {
          model.is_broken = event is :broken_command
          Market.behavior = if model.is_broken { :broken } else { :normal }
        }
      }

      expect Market.spent.size == model.number
      if model.pace is not none { expect_pace(model.time_to(1), model.dropped_in_a_row) }
    }
  })
}
