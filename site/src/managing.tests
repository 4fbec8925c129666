// The page's controls for the staff and practice.
import shading { vec2 }
import test_tabs { BrowserTab, css, open_tab, wait }
import ./life/haunts
import ./looking { colors_on_floor, draw }
import ./visiting {
  click_at, in_seconds, leading_number, number_in, open_house, opening_twin, whole_house,
}

with test_tabs

// What the board's trades, reserve, learners and vacationers add up to.
fn on_the_board(tab: BrowserTab) -> Int {
  figures = tab.texts(css(".plaque strong, .reserve small"))
    + tab.texts(css(".absent span")).filter(line => line.ends_with("on vacation"))
  figures.sum(figure => leading_number(figure))
}

test "the board counts just the staff that's chosen, at once, even while the house is paused" {
  set_time_limit(5m)
  tab = open_house()
  expect tab.value("Staff") == "2400" and tab.count(css(".absent span")) == 0
  expect tab.texts(css(".management label:not(.muffle) option"))
    == ["300", "600", "900", "1,200", "1,500", "1,800", "2,100", "2,400"]

  tab.press("v")
  wait(12s)
  tab.click("Pause")
  tab.type("Staff", "1200")
  wait(300ms)
  expect on_the_board(tab) == 1200 and tab.count(css(".absent span")) == 2
  expect tab.is_visible("1,200 leaving")

  tab.type("Staff", "2400")
  wait(300ms)
  expect on_the_board(tab) == 2400 and tab.count(css(".absent span")) == 1
}

test "the attic is seen to empty, and a followed mouse's card says that it was let go" {
  set_time_limit(5m)
  tab = open_house()
  whole = whole_house(tab)
  draw(tab)
  expect colors_on_floor(tab, whole, :long_garret).count(color => color.r > 120 and color.b > 100)
    > 30
  tab.type("Staff", "300")
  wait(30s)
  draw(tab)
  expect colors_on_floor(tab, whole, :long_garret).count(color => color.r > 120 and color.b > 100)
    < 10

  tab.click("Pause")
  click_at(tab, haunts.tree_foot + vec2(0, 30))
  wait(300ms)
  expect tab.texts(css(".mouse-card p")) == ["Was let go", "Leaving for the tree"]

  tab.click("Pause")
  wait(2s)
  expect tab.texts(css(".mouse-card p")) == ["Was let go", "Gone to live in the tree"]
}

test "the practice switch ends the trades, and neither control puts the dolls off" {
  set_time_limit(5m)
  tab = open_house()
  expect tab.is_checked("Practice")
  tab.click("Practice")
  tab.type("Staff", "2100")
  tab.click("Fast forward")

  // With the head start, that's 142 seconds in the house.
  wait(25s)
  expect tab.texts(css("button.plaque strong")) == List.filled(6, "0")
  expect tab.is_visible("The dolls have decided to throw a banquet.")
}

test "the board says that mice are at work, and not learning, while practice is off" {
  set_time_limit(5m)
  tab = open_tab("/")
  count = number_in(tab, css(".reserve small"))
  tab.click("Practice")
  expect tab.texts(css(".reserve small")) == ["{count} at work"]
  tab.click("Practice")
  expect tab.texts(css(".reserve small")) == ["{count} learning"]
}

test "keys work both controls, one step for each press, and stop at the ends" {
  set_time_limit(5m)
  tab = open_tab("/")
  tab.press("r")
  expect tab.value("Staff") == "2400"
  for key in ["l", "t"] {
    tab.key_down(key)
    tab.key_repeat(key)
    tab.key_up(key)
  }

  expect tab.value("Staff") == "2100" and not tab.is_checked("Practice")
  tab.focus("Practice")
  for _ in 0..8 { tab.press("l") }
  tab.focus("Staff")
  tab.press("r")
  wait(100ms)
  expect tab.value("Staff") == "600" and on_the_board(tab) == 600
}

test "the board has the house's mean wait" {
  set_time_limit(5m)
  mean = opening_twin().0.waits.mean(none) else panic("no chore was taken")
  expect open_tab("/").texts(css(".mean-wait")) == ["Mean wait {in_seconds(mean)}"]
}
