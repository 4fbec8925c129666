// When the pointer spills soot, and when it doesn't.
import random
import test_tabs { BrowserTab, css, wait }
import ./life/helpers { middle_of }
import ./life/plan { Room }
import ./looking { colors_in, colors_on_floor, draw, is_sooty }
import ./visiting {
  canvas, click_at, open_house, pixel_of, point_at, tap_in, view_of, visit_another_tab, whole_house,
}

with test_tabs

// The house is paused, so that nothing is swept up before it's seen.
fn open_with_soot() -> BrowserTab {
  tab = open_house()
  for key in ["p", "s"] { tab.press(key) }
  tab
}

// The rooms with soot in the middle of their floors. Even under a crowd, a third of that is black.
fn rooms_seen_sooty(tab: BrowserTab) -> List<Room> {
  draw(tab)
  whole = whole_house(tab)
  Room.all.filter(room => {
    middle = room.width() / 2
    floor = colors_in(tab, whole, room.on_floor(middle - 22, 0.3), room.on_floor(middle + 22, 0.8))
    floor.count(is_sooty) > floor.size / 6
  })
}

test "soot lands where it's dragged, and the sweeps clear it" {
  set_time_limit(5m)
  tab = open_house()
  whole = whole_house(tab)
  tab.click("Spill soot")
  expect tab.is_visible("Press or drag in any room to spill soot.")
  point_at(tab, Room.blue_bedroom.on_floor(60, 0))
  tab.pointer_down()
  for step in 1..=3 {
    point_at(tab, Room.blue_bedroom.on_floor(60 + F32(step) * 50, 0))
  }

  tab.pointer_up()

  // Once the button is up, a move spills nothing, and nor does the other button.
  point_at(tab, Room.nursery.on_floor(100, 0))
  tab.right_click(canvas)
  wait(2500ms)
  draw(tab)
  expect colors_on_floor(tab, whole, :blue_bedroom).count(is_sooty) > 140
  expect colors_on_floor(tab, whole, :nursery).count(is_sooty) < 15

  wait(30s)
  draw(tab)
  expect colors_on_floor(tab, whole, :blue_bedroom).count(is_sooty) < 15
}

test "after a drag whose release went to another tab, moving the pointer spills nothing" {
  set_time_limit(5m)
  tab = open_with_soot()
  point_at(tab, middle_of(:west_garret))
  tab.pointer_down()
  visit_another_tab(tab)
  is_put_down = each(true, false)
  if is_put_down { tab.press("s") }
  for room in [Room.rose_bedroom, :blue_bedroom, :fern_bedroom] { point_at(tab, middle_of(room)) }

  // A test can't press again until it has let go.
  tab.pointer_up()
  if is_put_down { tab.press("s") }
  click_at(tab, middle_of(:nursery))
  expect rooms_seen_sooty(tab) == [:west_garret, :nursery]
}

// A test can't lose a release, but it can send the move with no button down that would follow.
fn release_unheard(tab: BrowserTab) { tab.fire_event(canvas, "pointermove") }

test "after a drag whose release wasn't heard, moving the pointer doesn't move the view" {
  set_time_limit(5m)
  tab = open_house()
  tab.click("Zoom in")
  before = view_of(tab)
  tab.point_at(canvas, 500, 300)
  tab.pointer_down()
  tab.point_at(canvas, 550, 300)
  dragged = view_of(tab)
  if each(true, false) { visit_another_tab(tab) } else { release_unheard(tab) }
  tab.point_at(canvas, 700, 300)
  expect dragged != before and view_of(tab) == dragged
}

type Step = press | release | lose_release | leave | press_s | stay

// What the viewer may do next. A step that's there several times is that much likelier.
table steps_for(has_soot: Bool, is_button_down: Bool, is_dragging_soot: Bool) -> List<Step> {
  _     | _     | true => [:release, :lose_release, :leave, :press_s, :stay]
  true  | true  | _    => [:release, :release, :release, :release, :press_s]
  true  | false | _    => [:press, :press, :press, :press, :press_s, :stay]
  false | true  | _    => [:press_s, :press_s, :release]
  false | false | _    => [:press_s, :press_s, :press]
}

test "whatever the viewer does, soot falls just where they press or drag while they hold it" {
  set_time_limit(5m)
  tab = open_with_soot()
  var luck = random.new(each(1..=4)), expected = List<Room>()
  var has_soot = true, is_button_down = false, is_dragging_soot = false
  for room in Room.all {
    point_at(tab, middle_of(room))
    steps = steps_for(has_soot, is_button_down, is_dragging_soot)
    step = steps[luck.below(steps.size)]
    if is_dragging_soot or (step == :press and has_soot) { expected.push(room) }
    match step {
      :press => tab.pointer_down()
      :release => tab.pointer_up()
      :lose_release => release_unheard(tab)
      :leave => visit_another_tab(tab)
      :press_s => tab.press("s")
      :stay => continue
    }

    if step == :press_s { has_soot = not has_soot }
    if step is :press | :release { is_button_down = step == :press }
    is_dragging_soot = step == :press and has_soot
  }

  expect rooms_seen_sooty(tab) == expected and 5 < expected.size < 17
}

test "Enter spills in the ring, and only with the soot in hand" {
  set_time_limit(5m)
  tab = open_house()
  has_soot = each(true, false)
  if has_soot { tab.press("s") }
  tab.press("d")
  tab.press_in(canvas, "enter")
  wait(300ms)
  expect tab.count(css(".emergencies li", showing: "Soot")) == if has_soot { 1 } else { 0 }
}

fn open_paused_phone() -> BrowserTab {
  tab = open_house(is_on_phone: true)
  tab.tap("Pause")
  tab
}

// Any soot at all in a clean house gets an entry.
fn has_spilled(tab: BrowserTab) -> Bool {
  tab.press("d")
  wait(250ms)
  entries = tab.count(css(".emergencies li"))
  tab.press("d")
  wait(250ms)
  entries > 0
}

fn spread_fingers(tab: BrowserTab) {
  tab.finger_down(canvas, 170, 270)
  tab.finger_down(canvas, 220, 270, finger: 2)
  tab.finger_move(canvas, 140, 270)
  tab.finger_move(canvas, 250, 270, finger: 2)
  for finger in [1, 2] { tab.finger_up(finger: finger) }
}

test "a pinch zooms with the soot in hand just as without, and then a tap spills" {
  set_time_limit(5m)
  plain = open_paused_phone()
  before = view_of(plain)
  spread_fingers(plain)
  zoomed = view_of(plain)
  plain.close()

  tab = open_paused_phone()
  tab.tap("Spill soot")
  spread_fingers(tab)
  expect view_of(tab) == zoomed and zoomed != before
  expect not has_spilled(tab) and tab.attribute("Spill soot", "aria-pressed") == "true"

  tap_in(tab, canvas, 100, 270)
  expect has_spilled(tab)
  draw(tab)
  expect is_sooty(tab.color_at(canvas, 100, 270))
}

type Ending = lift | cancel | put_down

test "a resting finger spills when it lifts, unless it's canceled or the soot is put down first" {
  set_time_limit(5m)
  ending = each(Ending.all)
  tab = open_paused_phone()
  tab.tap("Spill soot")

  // There are sleepers here, so a tap would follow one.
  (x, y) = pixel_of(tab, Room.long_garret.on_floor(100, 0.6))
  tab.finger_down(canvas, x, y)
  wait(2s)
  expect not has_spilled(tab)

  if ending == :put_down { tab.press("s") }
  if ending == :cancel { tab.cancel_touch() } else { tab.finger_up() }
  tab.press("d")
  wait(300ms)
  expect tab.count(css(".emergencies li")) == if ending == :lift { 1 } else { 0 }
  expect tab.count(css(".mouse-card")) == 0

  // That shows that the finger was on a mouse.
  tab.press("d")
  if ending != :put_down { tab.press("s") }
  wait(300ms)
  tap_in(tab, canvas, x, y)
  wait(300ms)
  expect tab.count(css(".mouse-card")) == 1
}

type Point = (F64, F64)

// This is within the house, however far out a phone is zoomed.
fn any_point(edit luck: random.Rng) -> Point {
  (F64(luck.between(20, 320)), F64(luck.between(250, 360)))
}

// Two or three fingers come down, wander and go, in any order. The first may land early, and rest
// for a while or slide briefly. With no soot it lands where it would have slid to, since until the
// second comes it would move the view.
fn pinch(tab: BrowserTab, seed: Int, has_soot: Bool) {
  var luck = random.new(seed), down = List<Int>()
  (early, start) = (any_point(edit luck), any_point(edit luck))
  if seed % 3 == 0 and has_soot {
    tab.finger_down(canvas, early.0, early.1 - 130)
    wait(200ms)
    tab.finger_move(canvas, start.0, start.1)
  } else {
    tab.finger_down(canvas, start.0, start.1)
    if seed % 3 == 1 { wait(1s) }
  }

  down.push(1)
  for finger in 2..=luck.between(2, 3) {
    (x, y) = any_point(edit luck)
    tab.finger_down(canvas, x, y, finger: finger)
    down.push(finger)
  }

  wait(500ms)
  while not down.is_empty() {
    (x, y) = any_point(edit luck)
    tab.finger_move(canvas, x, y, finger: down[luck.below(down.size)])
    if luck.chance(0.1) { return tab.cancel_touch() }
    if luck.chance(0.6) { tab.finger_up(finger: down.remove(luck.below(down.size))) }
  }
}

fn views_after_pinches(tab: BrowserTab, has_soot: Bool) -> List<Text?> {
  if has_soot { tab.tap("Spill soot") }
  var views = List<Text?>()
  for seed in 0..9 {
    pinch(tab, seed, has_soot)
    views.push(view_of(tab))
  }

  views
}

test "any gesture of several fingers moves the view as it does with no soot, and spills nothing" {
  set_time_limit(5m)
  plain = open_paused_phone()
  expected = views_after_pinches(plain, false)
  plain.close()

  tab = open_paused_phone()
  expect views_after_pinches(tab, true) == expected and Set.of(expected).size > 6
  expect not has_spilled(tab)
}

test "one finger spills all along a drag, quick or slow, even while a mouse hovers" {
  set_time_limit(5m)
  tab = open_with_soot()
  rooms = [Room.west_garret, :rose_bedroom, :guest_room]
  is_slow = each(true, false)
  for k, room in rooms {
    (x, y) = pixel_of(tab, middle_of(room))
    if k == 0 { tab.finger_down(canvas, x, y) } else { tab.finger_move(canvas, x, y) }

    point_at(tab, middle_of(:kitchen))
    if is_slow { wait(250ms) }
  }

  // A slow drag's soot doesn't wait for the finger to lift.
  if not is_slow { tab.finger_up() }
  expect rooms_seen_sooty(tab) == rooms
}
