// How the page writes the house's times, which are in ticks.

// To a tenth of a second, or a dash if there's none.
pub fn wait(ticks: Int?) -> Text {
  tenths = ticks else return "–"
  "{(tenths / 10).with_commas()}.{tenths % 10} s"
}

expect wait(73) == "7.3 s" and wait(500) == "50.0 s" and wait(4) == "0.4 s" and wait(none) == "–"
