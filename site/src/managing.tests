// The page's controls for the staff and practice.
import shading { vec2 }
import test_tabs { css, open_tab, wait }
import ./life/haunts
import ./looking { colors_on_floor, draw }
import ./visiting { click_at, number_in, open_house, staff_on_board, whole_house }

with test_tabs

test "the board counts just the staff that's chosen, at once, even while the house is paused" {
  set_time_limit(5m)
  tab = open_house()
  expect tab.value("Staff") == "2400" and tab.count(css(".absent span")) == 0
  expect tab.texts(css(".management label:not(.muffle) option"))
    == ["300", "600", "900", "1,200", "1,500", "1,800", "2,100", "2,400"]

  tab.press("v")
  wait(12s)
  tab.click("Pause")
  tab.type("Staff", "1200")
  wait(300ms)
  expect staff_on_board(tab) == 1200 and tab.count(css(".absent span")) == 2
  expect tab.is_visible("1,200 leaving")

  tab.type("Staff", "2400")
  wait(300ms)
  expect staff_on_board(tab) == 2400 and tab.count(css(".absent span")) == 1
}

test "the attic is seen to empty, and a followed mouse's card says that it was let go" {
  set_time_limit(5m)
  tab = open_house()
  whole = whole_house(tab)
  draw(tab)
  expect colors_on_floor(tab, whole, :long_garret).count(color => color.r > 120 and color.b > 100)
    > 30
  tab.type("Staff", "300")
  wait(30s)
  draw(tab)
  expect colors_on_floor(tab, whole, :long_garret).count(color => color.r > 120 and color.b > 100)
    < 10

  tab.click("Pause")
  click_at(tab, haunts.tree_foot + vec2(0, 30))
  wait(300ms)
  expect tab.texts(css(".mouse-card p")) == ["Was let go", "Leaving for the tree"]

  tab.click("Pause")
  wait(2s)
  expect tab.texts(css(".mouse-card p")) == ["Was let go", "Gone to live in the tree"]
}

test "the board says that mice are at work, and not learning, while practice is off" {
  set_time_limit(5m)
  tab = open_tab("/")
  count = number_in(tab, css(".reserve small"))
  tab.click("Practice")
  expect tab.texts(css(".reserve small")) == ["{count} at work"]
  tab.click("Practice")
  expect tab.texts(css(".reserve small")) == ["{count} learning"]
}
