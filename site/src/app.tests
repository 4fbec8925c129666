// The page as a whole. Each of its parts has a file of its own beside this one.
import shading { vec2 }
import test_tabs { css, open_tab, wait }
import ./life/haunts
import ./life/helpers { in_library }
import ./looking { color_at, draw }
import ./visiting { click_at, marks, number_in, open_house, whole_house }

with test_tabs

test "a first visit goes as README.md shows, whether the viewer pauses at once or after a minute" {
  set_time_limit(5m)
  tab = open_house()
  wait(each(0s, 1m))
  tab.click("Pause")
  tab.click("Daybook")
  expect tab.is_visible("There have been none yet. Throw a banquet, or spill some soot.")

  tab.click("Throw a banquet")
  wait(300ms)
  expect tab.is_visible("0 of 708 dishes served")

  tab.click("Spill soot")
  click_at(tab, in_library)
  tab.click("Spill soot")
  wait(300ms)
  expect marks(tab) == ["Banquet", "Soot"]

  reserve = number_in(tab, css(".reserve strong"))
  tab.click("Pause")
  wait(20s)
  expect number_in(tab, css(".reserve strong")) < reserve - 100
  wait(40s)
  expect tab.texts(css(".emergencies h4 span"))[1].starts_with("Lasted ")

  tab.type("Staff", "1200")
  wait(300ms)
  expect tab.texts(css(".absent span")) == ["1,200 leaving"]

  click_at(tab, haunts.at_bench(:dishes, 0.5) - vec2(0, 4))
  wait(300ms)
  expect tab.count(css(".mouse-card .gauge")) == 6
  tab.press("escape")
  expect tab.count(css(".mouse-card")) == 0
}

test "the bells are silent until they're asked for, and then ring without a fault" {
  set_time_limit(5m)
  tab = open_house()
  expect tab.attribute("Hear the bells", "aria-pressed") == "false"
  tab.click("Hear the bells")
  wait(5s)
  expect tab.attribute("Hear the bells", "aria-pressed") == "true"
}

test "the house is drawn again after the GPU is lost" {
  set_time_limit(5m)
  tab = open_house()
  tab.lose_gpu(missing_for: 3s)
  wait(2500ms)
  expect tab.is_visible("This page needs WebGPU.") and tab.count(css(".room-names, .hint")) == 0
  wait(2s)
  draw(tab)
  expect tab.count(css(".room-names, .hint")) == 2
  expect color_at(tab, whole_house(tab), vec2(1400, -60)).b > 180
}

test "a browser with no GPU is told so" {
  tab = open_tab("/")
  expect tab.is_visible("This page needs WebGPU.")

  // There's no picture to label, or to click on.
  expect tab.count(css(".room-names, .hint")) == 0
  tab.click("Spill soot")
  expect tab.count(css(".hint")) == 0
}
