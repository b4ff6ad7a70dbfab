// The program against a plain model of its rules. The model shares no code with it.
import server/scenarios { CommandResult, run_command, wait }
import /src/main { signed_in }
import /src/market { FakeMarket, Market, reply }
import ./helpers {
  complain, end_login, expect_pace, gives, kept, refuses, set_up_with, sign_in_with, too_soon,
}

with scenarios, Market = FakeMarket {}

type Event =
  | short_job
  | long_job
  | endless_job
  | pause
  | long_pause
  | complaint(age: Age)
  | broken_command
  | mended_command
  | new_setup(PaceOption)
  | new_sign_in
  | sign_out

table PaceOption | seconds: Int? {
  lifted         | none
  short          | 310
  long           | 4010
}

type Age = Int where 0 <= it <= 2

type Events = List<Event> where it.size <= 30

// The spec's rules, in seconds. Tokens are numbered in the order that they're issued.
type Model {
  now: Int = 0,
  number: Int = 0,
  expiry: Int = 3600,
  held_until: Int = 0,
  is_broken: Bool = false,
  is_renewed: Bool = false,  // The token came from a renewal, and not from a sign-in.
  is_dropped: Bool = false,
  is_signed_out: Bool = false,
  pace: Int? = none,
  renewed_at: Int? = none,
  dropped_in_a_row: Int = 0,
}

fn Model.time_to(self, paces: Int) -> Int {
  (some(pace), some(start)) = (@pace, @renewed_at) else return 0
  max(start + paces * pace - @now, 0)
}

fn Model.ask(edit self, length: Int) -> CommandResult {
  if @is_signed_out { return refuses(:no_renewal_token) }
  if @now + length > @expiry {
    if length > 3600 and @is_renewed and @now < @expiry { return refuses(:job_too_long) }
    if @time_to(1) > 0 { return too_soon(@time_to(1)) }
    if @now < @held_until { return refuses(:busy) }
    if @is_broken { return refuses(:not_sent) }
    @number += 1
    @expiry = @now + 3600
    @renewed_at = @now
    if not @is_dropped { @dropped_in_a_row = 0 }
    (@is_renewed, @is_dropped) = (true, false)
    if length > 3600 { return refuses(:job_too_long) }
  }

  @held_until = max(@held_until, @now + length)
  gives("access-{@number}")
}

fn Model.complain(edit self, age: Age) -> CommandResult {
  if age > 0 or @is_dropped or @is_signed_out { return gives("not current") }
  if @now < @expiry {
    grace_left = @time_to([1, 2, 4, 8].get(@dropped_in_a_row) else 16)
    if grace_left > 0 { return kept(min(grace_left, @expiry - @now)) }
    @dropped_in_a_row += 1
  } else {
    @dropped_in_a_row = 0
  }

  (@expiry, @held_until, @is_dropped) = (0, 0, true)
  gives("dropped")
}

// The sign-in's access token has the same number as the one before it.
fn Model.sign_in(edit self) {
  (@expiry, @held_until, @dropped_in_a_row) = (@now + 3600, 0, 0)
  (@is_renewed, @is_dropped, @is_signed_out) = (false, false, false)
}

fn Model.sign_out(edit self) {
  (@is_signed_out, @held_until, @dropped_in_a_row) = (true, 0, 0)
}

// No job, pace or grace ends just as a pause does, so the moments that the commands themselves take
// decide nothing.
test "any run of jobs, pauses and complaints matches a plain model" (
  first: PaceOption,
  events: Events,
) {
  set_time_limit(120s)
  signed_in(() => {
    var model = Model {}
    for index, event in [Event.new_setup(first)] + events {
      match event {
        :short_job | :long_job | :endless_job => {
          length = match event {
            :short_job => 630
            :long_job => 2430
            else => 7230
          }

          expect run_command("shop get --wait 0s --for {length}s") == model.ask(length)
        }
        :pause | :long_pause => {
          seconds = if event is :pause { 600 } else { 1500 }
          wait(1s * seconds, jumps: 1)
          model.now += seconds
        }
        :complaint(age) => {
          expect complain("access-{model.number - age}") == model.complain(age)
        }
        :new_setup(pace) => {
          model.pace = pace.seconds
          set_up_with(if pace.seconds is some(seconds) { "--pace {seconds}s" } else { "" })
        }
        :new_sign_in => {
          input = reply("{model.number}").replace("renewal-", "sign-in-{index}-")
          sign_in_with(input)
          model.sign_in()
        }
        :sign_out => {
          end_login()
          model.sign_out()
        }
        :broken_command | :mended_command => {
          model.is_broken = event is :broken_command
          Market.behavior = if model.is_broken { :broken } else { :normal }
        }
      }

      expect Market.spent.size == model.number
      if model.pace is not none { expect_pace(model.time_to(1), model.dropped_in_a_row) }
    }
  })
}
