import shading { Vec2, vec2 }
import test_tabs { BrowserTab, TestColor, css, open_blank_tab, open_tab, wait }
import ./life/plan { Room }

with test_tabs

const canvas = css("canvas")

// The GPU is a slow one in software, so it draws only when a test is about to look.
fn open_house() -> BrowserTab {
  tab = open_blank_tab()
  tab.add_gpu()
  tab.resize(1100, 660)
  tab.set_frame_rate(10)
  tab.set_gpu_drawing(false)
  tab.visit("/")
  wait(300ms)
  tab
}

fn draw(tab: BrowserTab) {
  tab.set_gpu_drawing(true)
  wait(200ms)
  tab.set_gpu_drawing(false)
}

// The lens that the page starts with.
fn whole_house(tab: BrowserTab) -> Lens {
  var whole = Lens()
  box = tab.bounding_box(canvas)
  whole.resize(F32(box.width), F32(box.height))
  whole
}

fn color_at(tab: BrowserTab, through: Lens, at: Vec2) -> TestColor {
  pixel = through.to_window(at)
  tab.color_at(canvas, F64(pixel.x), F64(pixel.y))
}

test "the house stands between the sky and the earth, and each room has its own wallpaper" {
  set_time_limit(3m)
  tab = open_house()
  draw(tab)
  whole = whole_house(tab)
  sky = color_at(tab, whole, vec2(1400, -60))
  expect sky.b > 180 and sky.b > sky.r + 40
  earth = color_at(tab, whole, vec2(1400, 635))
  expect earth.r > earth.b and earth.r < 100

  rose = color_at(tab, whole, Room.rose_bedroom.on_floor(200, -1.25))
  blue = color_at(tab, whole, Room.blue_bedroom.on_floor(200, -1.25))
  expect rose.r > rose.b + 20 and blue.b > blue.r + 10
}

test "a browser with no GPU is told so" {
  tab = open_tab("/")
  expect tab.is_visible("This page needs WebGPU.")
}
