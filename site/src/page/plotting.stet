// Where things go on the daybook's chart. Times are in ticks.
import ../life/chronicle { Event, Mark, charted_ticks }

// A flag's width is guessed from its label, for a chart as narrow as a small phone's. None is
// over half as wide as that, so each fits on one side of its mark or the other.
const narrowest_chart = 250
const ten_letters = 55
const flag_padding = 8

// The chart fills from the left for the first six minutes, and then scrolls.
pub fn first_charted(now: Int) -> Int { max(now - charted_ticks, 0) }

// How far across the chart a time is, from 0 to 100.
pub fn percent_across(tick: Int, start: Int) -> F64 { F64(tick - start) * 100 / charted_ticks }

// The whole minutes that are on the chart.
pub fn minutes_from(start: Int) -> List<Int> {
  List
    .filled_by(charted_ticks / 600 + 1, k => (start.ceil_div(600) + k) * 600)
    .filter(tick => tick <= start + charted_ticks)
}

// A round number for the top of a scale, whose half is round too.
pub fn scale_top(highest: Int) -> Int {
  claim result >= highest

  var unit = 100
  loop {
    for times in [1, 2, 3, 4, 6, 8] {
      if unit * times >= highest { return unit * times }
    }

    unit *= 10
  }
}

// An SVG path with y running up, which has a gap wherever there's no value.
pub fn line_through(points: [(Int, Int?)]) -> Text {
  var path = "", is_drawing = false
  for (tick, value) in points {
    if value is some(height) {
      path.add("{if is_drawing { "L" } else { "M" }}{tick},{-height}h0")
    }

    is_drawing = value is not none
  }

  path
}

// A mark's label, which hangs below the chart in `row`, and covers the times `from` until `to`.
pub data Flag { tick: Int, label: Text, row: Size, from: Int, to: Int }

// Each takes the first row that has room for it, so marks that are a moment apart can all be read.
pub fn flags_for(marks: [Mark], start: Int) -> List<Flag> {
  var flags = List<Flag>()
  for mark in marks {
    label = label_of(mark.event)
    width = (label.size * ten_letters / 10 + flag_padding) * charted_ticks / narrowest_chart
    from = if mark.tick + width <= start + charted_ticks { mark.tick } else { mark.tick - width }

    // A viewer can leave any number of marks, so the earlier flags are gone through just once.
    var is_taken = List.filled(flags.size + 1, false)
    for other in flags {
      if other.from < from + width and from < other.to { is_taken[other.row] = true }
    }

    row = is_taken.find(false) else panic("there are more rows than flags")
    flags.push(Flag { tick: mark.tick, label, row, from, to: from + width })
  }

  flags
}

pub fn label_of(event: Event) -> Text {
  match event {
    :emergency(:banquet) => "Banquet"
    :emergency(:soot) => "Soot"
    :vacation(trade) => "{trade.workers}' vacation"
    :staff(size) => "Staff {size.with_commas()}"
    :practice(is_on) => if is_on { "Practice on" } else { "Practice off" }
    :muffle(room) => room?.title else "No muffle"
  }
}
