// When the pointer spills soot, and when it doesn't.
import random
import test_tabs { BrowserTab, css, open_blank_tab, wait }
import ./life/plan { Room }
import ./looking {
  canvas, colors_in, draw, is_sooty, open_house, point_at, visit_another_tab, whole_house,
}

with test_tabs

fn point_in(tab: BrowserTab, room: Room) {
  point_at(tab, whole_house(tab), room.on_floor(room.width() / 2, 0))
}

// The house is paused, so that nothing is swept up before it's seen.
fn open_with_soot() -> BrowserTab {
  tab = open_house()
  for key in ["p", "s"] { tab.press(key) }
  tab
}

// The rooms with soot in the middle of their floors. Even under a crowd, a third of that is black.
fn sooty_rooms(tab: BrowserTab) -> List<Room> {
  draw(tab)
  whole = whole_house(tab)
  Room.all.filter(room => {
    middle = room.width() / 2
    floor = colors_in(tab, whole, room.on_floor(middle - 22, 0.3), room.on_floor(middle + 22, 0.8))
    floor.count(is_sooty) > floor.size / 6
  })
}

test "after a drag whose release went to another tab, moving the pointer spills nothing" {
  set_time_limit(5m)
  tab = open_with_soot()
  point_in(tab, :west_garret)
  tab.pointer_down()
  visit_another_tab(tab)
  is_put_down = each(true, false)
  if is_put_down { tab.press("s") }
  for room in [Room.rose_bedroom, :blue_bedroom, :fern_bedroom] { point_in(tab, room) }

  // A test can't press again until it has let go.
  tab.pointer_up()
  if is_put_down { tab.press("s") }
  point_in(tab, :nursery)
  tab.pointer_down()
  tab.pointer_up()
  expect sooty_rooms(tab) == [:west_garret, :nursery]
}

// The part of the house that's shown.
fn view_of(tab: BrowserTab) -> Text? { tab.attribute(css(".room-names"), "viewBox") }

// A test can't lose a release, but it can send the move with no button down that would follow.
fn release_unheard(tab: BrowserTab) { tab.fire_event(canvas, "pointermove") }

test "after a drag whose release wasn't heard, moving the pointer doesn't move the view" {
  set_time_limit(5m)
  tab = open_house()
  tab.click("Zoom in")
  before = view_of(tab)
  tab.point_at(canvas, 500, 300)
  tab.pointer_down()
  tab.point_at(canvas, 550, 300)
  dragged = view_of(tab)
  if each(true, false) { visit_another_tab(tab) } else { release_unheard(tab) }
  tab.point_at(canvas, 700, 300)
  expect dragged != before and view_of(tab) == dragged
}

type Step = press | release | lose_release | leave | press_s | stay

// What the viewer may do next. A step that's there several times is that much likelier.
table steps_for(has_soot: Bool, is_button_down: Bool, is_dragging_soot: Bool) -> List<Step> {
  _     | _     | true => [:release, :lose_release, :leave, :press_s, :stay]
  true  | true  | _    => [:release, :release, :release, :release, :press_s]
  true  | false | _    => [:press, :press, :press, :press, :press_s, :stay]
  false | true  | _    => [:press_s, :press_s, :release]
  false | false | _    => [:press_s, :press_s, :press]
}

test "whatever the viewer does, soot falls just where they press or drag while they hold it" {
  set_time_limit(5m)
  tab = open_with_soot()
  var luck = random.new(each(1..=4)), expected = List<Room>()
  var has_soot = true, is_button_down = false, is_dragging_soot = false
  for room in Room.all {
    point_in(tab, room)
    steps = steps_for(has_soot, is_button_down, is_dragging_soot)
    step = steps[luck.below(steps.size)]
    if is_dragging_soot or (step == :press and has_soot) { expected.push(room) }
    match step {
      :press => tab.pointer_down()
      :release => tab.pointer_up()
      :lose_release => release_unheard(tab)
      :leave => visit_another_tab(tab)
      :press_s => tab.press("s")
      :stay => continue
    }

    if step == :press_s { has_soot = not has_soot }
    if step is :press | :release { is_button_down = step == :press }
    is_dragging_soot = step == :press and has_soot
  }

  expect sooty_rooms(tab) == expected and 5 < expected.size < 17
}

test "Enter spills in the ring, and only with the soot in hand" {
  set_time_limit(5m)
  tab = open_house()
  has_soot = each(true, false)
  if has_soot { tab.press("s") }
  tab.press("d")
  tab.press_in(canvas, "enter")
  wait(300ms)
  expect tab.count(css(".emergencies li", showing: "Soot")) == if has_soot { 1 } else { 0 }
}

fn open_phone() -> BrowserTab {
  tab = open_blank_tab()
  tab.add_gpu()
  tab.add_touch_screen()
  tab.resize(390, 800)
  tab.set_frame_rate(4)
  tab.set_gpu_drawing(false)
  tab.visit("/")
  wait(600ms)
  tab.tap("Pause")
  tab
}

// Any soot at all in a clean house gets an entry.
fn has_spilled(tab: BrowserTab) -> Bool {
  tab.press("d")
  wait(250ms)
  entries = tab.count(css(".emergencies li"))
  tab.press("d")
  wait(250ms)
  entries > 0
}

fn spread_fingers(tab: BrowserTab) {
  tab.finger_down(canvas, 170, 270)
  tab.finger_down(canvas, 220, 270, finger: 2)
  tab.finger_move(canvas, 140, 270)
  tab.finger_move(canvas, 250, 270, finger: 2)
  for finger in [1, 2] { tab.finger_up(finger: finger) }
}

test "a pinch zooms with the soot in hand just as without, and then a tap spills" {
  set_time_limit(5m)
  plain = open_phone()
  before = view_of(plain)
  spread_fingers(plain)
  zoomed = view_of(plain)
  plain.close()

  tab = open_phone()
  tab.tap("Spill soot")
  spread_fingers(tab)
  expect view_of(tab) == zoomed and zoomed != before
  expect not has_spilled(tab) and tab.attribute("Spill soot", "aria-pressed") == "true"

  tab.finger_down(canvas, 100, 270)
  tab.finger_up()
  expect has_spilled(tab)
  draw(tab)
  expect is_sooty(tab.color_at(canvas, 100, 270))
}
