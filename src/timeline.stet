// A folder's own time, in which its lifetimes and holds are recorded. It starts at the date, but
// setting the date back doesn't turn it back, since that would make a token seem to last longer.
import time
import unix

// The folder's time, and what the machine's clocks said at that moment.
pub data Reading { now: Moment, date: Moment, uptime: time.Seconds }

pub fn start() -> Reading {
  date = Clock.now()
  Reading { now: date, date, uptime: read_uptime() }
}

pub fn Reading.current(self) -> Reading { @advance(Clock.now(), read_uptime()) }

// How long ago the reading was taken. Unlike the monotonic clock, this counts time spent asleep.
pub fn Reading.age(self) -> Duration {
  claim last Reading.current(self) returned later and result == later.now - @now
  claim result >= 0s

  @current().now - @now
}

// Either clock can miss some time: the date when it's set back, and the uptime when the machine is
// off. So the one that shows more is believed.
fn Reading.advance(self, date: Moment, uptime: Duration) -> Reading {
  require uptime >= 0s
  claim result.now >= @now
  claim result.now >= @now + (date - @date) and result.now >= @now + (uptime - @uptime)

  // Nor does it run ahead of both clocks, which would end holds early.
  claim if uptime >= @uptime {
    result.now == @now + (date - @date) or result.now == @now + (uptime - @uptime)
  }

  claim result.date == date and result.uptime == uptime

  has_rebooted = uptime < @uptime
  time_up = if has_rebooted { uptime } else { uptime - @uptime }
  Reading { now: @now + max(date - @date, time_up), date, uptime }
}

// This includes the time that the machine spent asleep.
fn read_uptime() -> Duration { 1us * (Process.read_clock(:since_boot) / 1000) }

test "a reboot with the date set back still counts the time since" {
  noon = Moment.epoch() + 12h
  reading = Reading { now: noon, date: noon, uptime: 5h }
  expect reading.advance(Moment.epoch(), 2m).now == noon + 2m
  expect reading.advance(noon + 3h, 2m).now == noon + 3h
}
