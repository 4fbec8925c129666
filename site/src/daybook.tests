// Reads the daybook back from the page.
import shading { vec2 }
import test_tabs { BrowserTab, css, open_tab, wait }
import ./life/daybook { read_daybook }
import ./life/helpers { in_library }
import ./life/plan { Room }
import ./looking { trade_of_style }
import ./rules/trades { Trade }
import ./visiting { click_at, in_seconds, mark_labels, marks, open_house, opening_twin, tab_to }

with test_tabs

test "the daybook has the waits of the same house, and no emergencies at first" {
  set_time_limit(5m)
  daybook = read_daybook(opening_twin().0)
  tab = open_tab("/")
  expect tab.count(css(".daybook")) == 0
  tab.click("Daybook")
  expect tab.texts(css(".waits th")) == ["Trade", "Mean", "Longest now", "Its room"]
  expect tab.texts(css(".waits td")) == ([daybook.whole_house] + daybook.trades).flat_map(count => {
    longest = count.longest else panic("nothing is waiting")
    name: Text = count.trade?.workers else "Whole house"
    [name, in_seconds(count.mean), in_seconds(longest.ticks), "{longest.room.title}"]
  })

  for trade in Trade.all {
    name = css(".waits td span", text: trade.workers)
    expect trade_of_style(tab.attribute(name, "style") else "") == trade
  }

  expect tab.is_visible("There have been none yet. Throw a banquet, or spill some soot.")
}

// The corners of a line on the chart, as times and heights.
fn corners(tab: BrowserTab, line: Str) -> List<(Int, Int)> {
  path = (tab.attribute(line, "d") else "").replace("M", "").replace("L", "")
  path.split_text("h0").list().filter_map(corner => {
    (tick, height) = corner.cut(',')
    (try tick.to_int(), -(try (try height).to_int()))
  })
}

test "the chart has the same house's mean waits and trades, on scales that are true" {
  set_time_limit(5m)
  (_, readings) = opening_twin()
  means = readings.filter_map(reading => (reading.tick, try reading.mean_wait))
  tab = open_tab("/")
  tab.click("Daybook")
  expect corners(tab, css(".plot .wait")) == means and means.size > 10
  for trade in Trade.all {
    line = css(".plot .{trade.name}")
    expect trade_of_style(tab.attribute(line, "stroke") else "") == trade
    expect corners(tab, line)
      == readings.map(reading => (reading.tick, Int(reading.sizes[Int(trade)])))
  }

  expect tab.texts(css(".scale span")) == ["20", "10", "0", "100", "50", "0"]
  expect tab.attribute(css(".plot svg:has(.wait)"), "viewBox") == "0 -200 3600 200"
  expect tab.attribute(css(".plot svg:has(.beds)"), "viewBox") == "0 -100 3600 100"
  expect tab.texts(css(".minutes span")) == List.filled_by(7, minute => "{minute}:00")
}

test "each mark on the chart says what it was, can be read on a phone, and scrolls off in six minutes" {
  set_time_limit(8m)
  tab = open_house()
  tab.click("Spill soot")
  click_at(tab, in_library)
  tab.click("Daybook")
  for key in ["b", "v", "t"] {
    wait(1s)
    tab.press(key)
  }

  for staff in ["300", "2400"] {
    wait(1s)
    tab.type("Staff", staff)
  }

  wait(300ms)
  expect marks(tab)
    == ["Soot", "Banquet", "Cooks' vacation", "Practice off", "Staff 300", "Staff 2,400"]
  expect tab.count(css(".plot .mark")) == 12

  tab.resize(320, 568)
  (plot, boxes) = (tab.bounding_boxes(css(".plot svg"))[0], tab.bounding_boxes(mark_labels))
  for k, box in boxes {
    expect ((box.x - plot.x) / plot.width * 360).is_near(42.5 + F64(k), 0.5)
    expect boxes[..k].all(other => not box.overlaps(other))
  }

  // That's until 6:45.5 in the house, when the practice switch's mark is just six minutes old.
  tab.click("Fast forward")
  wait(89500ms)
  expect marks(tab)[..3] == ["Practice off", "Staff 300", "Staff 2,400"]
  expect tab.texts(css(".minutes span")) == List.filled_by(6, minute => "{minute + 1}:00")
  waits = corners(tab, css(".plot .wait"))
  expect waits[0].0 == 460 and waits.last()?.0 == 4040
}

// From about 4:55, the flag for practice is flipped to the left of its stem.
test "a mark's stem passes behind the words of other marks, whichever way its flag faces" {
  set_time_limit(5m)
  (lowered, is_flipped) = each((270, true), (62, false))
  tab = open_house()
  tab.resize(1100, 1000)
  tab.press("f")
  wait(250ms * (lowered - 42))
  for _ in 0..6 {
    tab.press("l")
    wait(250ms)
  }

  wait(250ms * 29)
  for key in ["p", "t", "d"] { tab.press(key) }
  wait(250ms)
  flags = tab.bounding_box(css(".flags"))
  own = tab.bounding_boxes(mark_labels).last() else panic("there's no flag")
  stem = own.x + (if is_flipped { own.width - 0.5 } else { 0.5 })
  expect ((stem - flags.x) / flags.width * 360).is_near(F64(lowered + 35), 2)

  // What the pointer is on is what's drawn on top.
  var crossed = 0
  for k, box in tab.bounding_boxes(mark_labels) {
    if not (box.y < own.y and box.x < stem < box.x + box.width) { continue }
    tab.point_at(css(".flags"), stem - flags.x, box.y + box.height / 2 - flags.y)
    expect tab.texts(css(".flags span:hover")) == [marks(tab)[k]]
    crossed += 1
  }

  expect crossed >= 2
}

fn entries(tab: BrowserTab) -> List<Text> { tab.texts(css(".emergencies :is(span, p)")) }

test "an entry counts up in the house's time, says what changed, and ends below the next" {
  set_time_limit(5m)
  tab = open_house()
  tab.click("Daybook")
  tab.click("Pause")
  tab.click("Spill soot")
  wait(300ms)
  click_at(tab, vec2(1400, 100))
  wait(300ms)
  expect entries(tab).is_empty()

  click_at(tab, in_library)
  wait(250ms)
  expect entries(tab) == [
    "Soot at 0:42",
    "Unfinished, 0.0 s so far",
    "Began with 2,400 staff and practice on. Neither changed.",
    "0 non-specialists took its chores.",
  ]

  tab.click("Fast forward")
  wait(500ms)
  tab.click("Pause")
  click_at(tab, Room.nursery.on_floor(100, 0))
  wait(10s)
  tab.click("Practice")
  wait(250ms)
  expect entries(tab)[..3] == [
    "Soot at 0:42",
    "Unfinished, 2.0 s so far",
    "Began with 2,400 staff and practice on. Practice changed.",
  ]

  tab.click("Fast forward")
  wait(12s)
  tab.click("Pause")
  tab.type("Staff", "1800")
  wait(250ms)
  finished = entries(tab)
  expect finished.size == 4 and finished[1].starts_with("Lasted ")
  expect finished[2].ends_with("Practice changed.") and not finished[3].starts_with("0 ")

  tab.click("Throw a banquet")
  wait(250ms)
  tab.type("Staff", "1500")
  wait(250ms)
  expect entries(tab)[0].starts_with("Banquet at 1:3") and entries(tab)[4..] == finished
  expect entries(tab)[2] == "Began with 1,800 staff and practice off. The staff changed."
}

// All that the page says of the house after some orders, with the daybook open or shut meanwhile.
fn outcome(is_read: Bool) -> List<Text> {
  tab = open_house()
  for key in ["b", "v", "l", "t"] {
    tab.press(key)
    if is_read { tab.press("d") }
    wait(3s)
  }

  tab.press("d")
  shown = tab.texts(css(".board, .daybook"))
  tab.close()

  // Frames come on the quarter second, so this gives the next tab's the same timing.
  wait(400ms)
  shown
}

test "opening the daybook changes nothing in the house" {
  set_time_limit(5m)
  unread = outcome(false)
  expect unread.size == 2 and outcome(true) == unread
}

test "a keyboard opens the daybook, goes into it, and is put back when it's closed" {
  set_time_limit(5m)
  tab = open_tab("/")
  tab_to(tab, "Daybook")
  tab.press("enter")
  expect tab.attribute("Daybook", "aria-expanded") == "true"
  tab.press("tab")
  expect tab.is_focused(css(".daybook"))
  tab.press("tab")
  tab.press("enter")
  expect tab.count(css(".daybook")) == 0 and tab.is_focused("Daybook")
}
