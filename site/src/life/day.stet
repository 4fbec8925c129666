// The time of day, and what it does to the family's wants.
import math { tau }
import ../rules/trades { Good }

const day_seconds = 240.0
const first_hour = 0.2

// It runs from 0 to 1, starting at midnight.
pub fn hour_at(seconds: F64) -> F32 { F32((first_hour + seconds / day_seconds).floor_mod(1.0)) }

// How fast a good gets used, where 1 is usual. Dinners go fastest at noon, coal at midnight and
// sheets at dawn, so each trade has its busy season.
pub fn appetite(good: Good, hour: F32) -> F32 {
  peak: F32 = match good {
    :plate => 0.5
    :sheet => 0.25
    :coal | :soot => 0
  }

  1 + 0.4 * ((hour - peak) * tau).cos()
}

expect appetite(:plate, 0.5) > 2 * appetite(:plate, 0)
expect appetite(:coal, 0) > 2 * appetite(:coal, 0.5)
expect hour_at(day_seconds * 1000.5).is_near(0.7, 0.001)
