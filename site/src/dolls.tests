// When the dolls make work of their own, and what doesn't put them off.
import shading { vec2 }
import test_tabs { css, wait }
import ./visiting { click_at, number_in, open_house }

with test_tabs

test "the dolls don't announce a banquet while the viewer's is still going on" {
  set_time_limit(5m)
  tab = open_house()
  tab.click("Throw a banquet")
  tab.click("Fast forward")

  // That's 142 seconds in the house, and the dolls' patience lasts for 140.
  wait(35500ms)
  expect number_in(tab, css(".mischief button", showing: "dishes served")) > 600
  expect not tab.is_visible("The dolls have decided to throw a banquet.")
  expect tab.is_visible("A pigeon has fallen down the west chimney.")
}

test "an order that makes no work doesn't put the dolls off" {
  set_time_limit(5m)
  tab = open_house()
  tab.click("Spill soot")
  click_at(tab, vec2(1400, 100))
  tab.click("Fast forward")

  // With the head start, that's 142 seconds in the house.
  wait(25s)
  expect tab.is_visible("The dolls have decided to throw a banquet.")
}

test "the practice switch ends the trades, and neither control puts the dolls off" {
  set_time_limit(5m)
  tab = open_house()
  expect tab.is_checked("Practice")
  tab.click("Practice")
  tab.type("Staff", "2100")
  tab.click("Fast forward")

  // With the head start, that's 142 seconds in the house.
  wait(25s)
  expect tab.texts(css("button.plaque strong")) == List.filled(6, "0")
  expect tab.is_visible("The dolls have decided to throw a banquet.")
}

test "muffling doesn't put the dolls off" {
  set_time_limit(5m)
  tab = open_house()
  wait(30s)
  is_muffled = each(false, true)
  if is_muffled { tab.type("Muffle", "West garret") }
  tab.click("Daybook")
  tab.click("Fast forward")
  wait(18s)
  expect tab.texts(css(".flags .sr-only"))
    == if is_muffled { ["at 1:12", "at 2:20"] } else { ["at 2:20"] }
  expect tab.is_visible("The dolls have decided to throw a banquet.")
}
