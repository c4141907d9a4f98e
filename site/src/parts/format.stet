// How times, scores and shares are written.
import ../rules/tally { day_length }

pub fn clock(minute: Int) -> Text {
  "{(8 + minute / 60).zero_pad(2)}:{(minute % 60).zero_pad(2)}"
}

pub fn signed(score: Int) -> Text {
  if score > 0 { "+{score}" } else if score < 0 { "−{score.abs()}" } else { "0" }
}

// A number of visitors, or of minutes, as a percentage of the day's.
pub fn share_of_day(count: Int) -> F64 { F64(count) * 100.0 / F64(day_length) }

expect [0, 305, 960].map(clock) == ["08:00", "13:05", "24:00"]
expect [3, 0, -2].map(signed) == ["+3", "0", "−2"]
expect share_of_day(240) == 25.0
