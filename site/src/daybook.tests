// Reads the daybook back from the page.
import shading { Vec2, vec2 }
import test_tabs { BrowserTab, css, open_tab, wait }
import ./life/daybook { read_daybook }
import ./life/plan { Room }
import ./life/world { World }
import ./looking { open_house, point_at, trade_of_style, whole_house }
import ./rules/trades { Trade }

with test_tabs

fn in_seconds(ticks: Int?) -> Text { ticks.map(n => "{(F64(n) / 10).to_fixed(1)} s") else "–" }

// With no GPU, the house stands still after its head start, so the figures can be compared exactly.
test "the daybook has the waits of the same house, and no emergencies at first" {
  set_time_limit(5m)
  var twin = World(1)
  while twin.ticks < 420 { twin.run_for(0.1) }
  book = read_daybook(twin)
  tab = open_tab("/")
  expect tab.count(css(".daybook")) == 0
  tab.click("Daybook")
  expect tab.texts(css(".waits th")) == ["Trade", "Mean", "Longest now", "Its room"]
  expect tab.texts(css(".waits td")) == ([book.house] + book.trades).flat_map(count => {
    longest = count.longest else panic("nothing is waiting")
    name: Text = count.trade?.workers else "Whole house"
    [name, in_seconds(count.mean), in_seconds(longest.ticks), "{longest.room.title}"]
  })

  for trade in Trade.all {
    name = css(".waits td span", text: trade.workers)
    expect trade_of_style(tab.attribute(name, "style") else "") == trade
  }

  expect tab.is_visible("There have been none yet. Throw a banquet, or spill some soot.")
}

fn spill(tab: BrowserTab, at: Vec2) {
  point_at(tab, whole_house(tab), at)
  tab.pointer_down()
  tab.pointer_up()
}

fn entries(tab: BrowserTab) -> List<Text> { tab.texts(css(".emergencies :is(span, p)")) }

test "an entry counts up in the house's time, says what changed, and ends below the next" {
  set_time_limit(5m)
  tab = open_house()
  tab.click("Daybook")
  tab.click("Pause")
  tab.click("Spill soot")
  wait(300ms)
  spill(tab, vec2(1400, 100))
  wait(300ms)
  expect entries(tab).is_empty()

  spill(tab, Room.library.on_floor(100, 0))
  wait(250ms)
  expect entries(tab) == [
    "Soot at 0:42",
    "Unfinished, 0.0 s so far",
    "Began with 2,400 staff and practice on. Neither changed.",
    "0 non-specialists took its chores.",
  ]

  tab.click("Fast forward")
  wait(500ms)
  tab.click("Pause")
  spill(tab, Room.nursery.on_floor(100, 0))
  wait(10s)
  tab.click("Practice")
  wait(250ms)
  expect entries(tab)[..3] == [
    "Soot at 0:42",
    "Unfinished, 2.0 s so far",
    "Began with 2,400 staff and practice on. Practice changed.",
  ]

  tab.click("Fast forward")
  wait(12s)
  tab.click("Pause")
  tab.type("Staff", "1800")
  wait(250ms)
  finished = entries(tab)
  expect finished.size == 4 and finished[1].starts_with("Lasted ")
  expect finished[2].ends_with("Practice changed.") and not finished[3].starts_with("0 ")

  tab.click("Throw a banquet")
  wait(250ms)
  tab.type("Staff", "1500")
  wait(250ms)
  expect entries(tab)[0].starts_with("Banquet at 1:3") and entries(tab)[4..] == finished
  expect entries(tab)[2] == "Began with 1,800 staff and practice off. The staff changed."
}

// All that the page says of the house after some orders, with the daybook open or shut meanwhile.
fn outcome(is_read: Bool) -> List<Text> {
  tab = open_house()
  for key in ["b", "v", "l", "t"] {
    tab.press(key)
    if is_read { tab.press("d") }
    wait(3s)
  }

  tab.press("d")
  shown = tab.texts(css(".board, .daybook"))
  tab.close()

  // Frames come on the quarter second, so this gives the next tab's the same timing.
  wait(400ms)
  shown
}

test "opening the daybook changes nothing in the house" {
  set_time_limit(5m)
  unread = outcome(false)
  expect unread.size == 2 and outcome(true) == unread
}

test "a keyboard opens the daybook, goes into it, and is put back when it's closed" {
  set_time_limit(5m)
  tab = open_tab("/")
  while not tab.is_focused("Daybook") { tab.press("tab") }
  tab.press("enter")
  expect tab.attribute("Daybook", "aria-expanded") == "true"
  tab.press("tab")
  expect tab.is_focused(css(".daybook"))
  tab.press("tab")
  tab.press("enter")
  expect tab.count(css(".daybook")) == 0 and tab.is_focused("Daybook")
}
