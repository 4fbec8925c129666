// Helpers for tests that open the page, work it and read its words. Those that look at its picture
// are in looking.tests.
import shading { Vec2, vec2 }
import test_tabs { BrowserTab, css, open_blank_tab, wait }
import ./life/census { take_census }
import ./life/haunts
import ./life/world { World }
import ./page/lens { Lens }

pub const canvas = css("canvas")
pub const mark_labels = css(".flags li > :first-child")

// ## Opening

// The GPU is a slow one in software, so it draws only when a test is about to look.
pub fn open_house(is_on_phone: Bool = false) -> BrowserTab {
  tab = open_blank_tab()
  tab.add_gpu()
  if is_on_phone {
    tab.add_touch_screen()
    tab.resize(390, 800)
  } else {
    tab.resize(1100, 692)
  }

  tab.set_frame_rate(4)
  tab.set_gpu_drawing(false)
  tab.visit("/")
  wait(600ms)
  tab
}

// Asking for the layout moves a test to Chromium, whose lists answer to keys.
pub fn use_real_list(tab: BrowserTab) { expect tab.bounding_box("Muffle").width > 0 }

// The mean wait and the trades' sizes at one tick.
pub data Reading { tick: Int, mean_wait: Int?, sizes: List<Size> }

// A twin of the house after its head start, and its readings for every two seconds until then. A
// page with no GPU stands still there, so its figures can be compared exactly.
pub fn opening_twin() -> (World, List<Reading>) {
  var twin = World(1), readings = List<Reading>()
  while twin.ticks < 420 {
    twin.run_for(0.1)
    if twin.ticks % 20 != 0 { continue }
    sizes = take_census(twin).trades.map(count => count.specialists)
    readings.push(Reading { tick: twin.ticks, mean_wait: twin.waits.mean(none), sizes })
  }

  (twin, readings)
}

// ## Pointing

// The lens that the page starts with.
pub fn whole_house(tab: BrowserTab) -> Lens {
  var whole = Lens()
  box = tab.bounding_box(canvas)
  whole.resize(F32(box.width), F32(box.height))
  whole
}

// Where a point of the house is on the canvas, until the view is moved.
pub fn pixel_of(tab: BrowserTab, at: Vec2) -> (F64, F64) {
  pixel = whole_house(tab).to_window(at)
  (F64(pixel.x), F64(pixel.y))
}

pub fn point_at(tab: BrowserTab, at: Vec2) {
  (x, y) = pixel_of(tab, at)
  tab.point_at(canvas, x, y)
}

pub fn click_at(tab: BrowserTab, at: Vec2) {
  (x, y) = pixel_of(tab, at)
  click_in(tab, canvas, x, y)
}

pub fn click_in(tab: BrowserTab, target: Str, x: F64, y: F64) {
  tab.point_at(target, x, y)
  tab.pointer_down()
  tab.pointer_up()
}

pub fn tap_in(tab: BrowserTab, target: Str, x: F64, y: F64) {
  tab.finger_down(target, x, y)
  tab.finger_up()
}

// Only a mouse with a job ever stands at the sinks.
pub fn follow_dishwasher(tab: BrowserTab) {
  tab.click("Pause")
  click_at(tab, haunts.at_bench(:dishes, 0.5) - vec2(0, 4))
  wait(600ms)
}

// ## The keyboard and the focus

// It presses Tab at least once, and goes round the page if it has to.
pub fn tab_to(tab: BrowserTab, target: Str) {
  tab_through(tab, target, () => {})
}

pub fn tab_through(tab: BrowserTab, target: Str, at_each_stop: fn()) {
  loop {
    tab.press("tab")
    at_each_stop()
    if tab.is_focused(target) { return }
  }
}

pub fn visit_another_tab(tab: BrowserTab) {
  tab.hide()
  wait(250ms)
  tab.show()
}

// ## Reading

pub fn is_paused(tab: BrowserTab) -> Bool { tab.attribute("Pause", "aria-pressed") == "true" }

// The part of the house that's shown.
pub fn view_of(tab: BrowserTab) -> Text? { tab.attribute(css(".room-names"), "viewBox") }

// The words on the chart's flags, once the daybook is open.
pub fn marks(tab: BrowserTab) -> List<Text> { tab.texts(mark_labels) }

pub fn number_in(tab: BrowserTab, target: Str) -> Int { leading_number(tab.texts(target)[0]) }

fn leading_number(words: Str) -> Int {
  words.cut(' ').0.replace(",", "").to_int() else panic("{words} doesn't start with a number")
}

// What the board's trades, reserve, learners and vacationers add up to.
pub fn staff_on_board(tab: BrowserTab) -> Int {
  figures = tab.texts(css(".plaque strong, .reserve small"))
    + tab.texts(css(".absent span")).filter(line => line.ends_with("on vacation"))
  figures.sum(figure => leading_number(figure))
}

// A number of ticks, as the page should write it.
pub fn in_seconds(ticks: Int?) -> Text { ticks.map(n => "{(F64(n) / 10).to_fixed(1)} s") else "–" }
