// What scripts are told about `--pace`.

pub type TooSoon = | to_renew(time_left: Duration)

pub fn TooSoon.message(self) -> Text {
  match self {
    :to_renew(left) => "try again: --pace allows the next renewal in {whole_seconds(left)}s"
  }
}

// Rounds up, so that a script that sleeps for this long has waited enough.
pub fn whole_seconds(time_left: Duration) -> Int { time_left.micros().ceil_div(1_000_000) }

test whole_seconds {
  0s        => 0
  1us       => 1
  42s       => 42
  42s + 1us => 43
}
