// How the page writes the house's times, which are in ticks.

// To a tenth of a second, or a dash if there's none.
pub fn seconds(ticks: Int?) -> Text {
  tenths = ticks else return "–"
  "{(tenths / 10).with_commas()}.{tenths % 10} s"
}

expect seconds(73) == "7.3 s"
  and seconds(500) == "50.0 s"
  and seconds(4) == "0.4 s"
  and seconds(none) == "–"

// The minutes and seconds since the house's first morning.
pub fn clock(tick: Int) -> Text { "{tick / 600}:{(tick / 10 % 60).zero_pad(2)}" }

expect clock(0) == "0:00" and clock(2459) == "4:05" and clock(36_600) == "61:00"
