// The page as a whole. Each of its parts has a file of its own beside this one.
import shading { vec2 }
import test_tabs { css, open_tab, wait }
import ./looking { color_at, draw }
import ./visiting { open_house, whole_house }

with test_tabs

test "the bells are silent until they're asked for, and then ring without a fault" {
  set_time_limit(5m)
  tab = open_house()
  expect tab.attribute("Hear the bells", "aria-pressed") == "false"
  tab.click("Hear the bells")
  wait(5s)
  expect tab.attribute("Hear the bells", "aria-pressed") == "true"
}

test "the house is drawn again after the GPU is lost" {
  set_time_limit(5m)
  tab = open_house()
  tab.lose_gpu(missing_for: 3s)
  wait(2500ms)
  expect tab.is_visible("This page needs WebGPU.") and tab.count(css(".room-names, .hint")) == 0
  wait(2s)
  draw(tab)
  expect tab.count(css(".room-names, .hint")) == 2
  expect color_at(tab, whole_house(tab), vec2(1400, -60)).b > 180
}

test "a browser with no GPU is told so" {
  tab = open_tab("/")
  expect tab.is_visible("This page needs WebGPU.")

  // There's no picture to label, or to click on.
  expect tab.count(css(".room-names, .hint")) == 0
  tab.click("Spill soot")
  expect tab.count(css(".hint")) == 0
}
