// The waits that `--pace` imposes.
import time

const max_doublings = 4

// The least time from the start of one renewal to the start of the next.
pub type Pace = time.Seconds where it > 0s

// How long after the start of a renewal a complaint has no effect.
pub fn grace(pace: Pace, dropped_in_a_row: Size) -> Duration {
  pace * (1 << min(dropped_in_a_row, max_doublings))
}

// Rounds up, so that a script that sleeps for this long has waited enough.
pub fn whole_seconds(time_left: Duration) -> Int { time_left.micros().ceil_div(1_000_000) }

test whole_seconds {
  0s        => 0
  1us       => 1
  42s       => 42
  42s + 1us => 43
}
