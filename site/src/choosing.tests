// Choosing from the Staff and Muffle lists by keyboard.
import random
import test_tabs { BrowserTab, css, open_tab, wait }
import ./visiting {
  click_in, is_paused, marks, open_house, tab_to, tap_in, use_real_list, visit_another_tab,
}

with test_tabs

// With no GPU the house stands still, but it follows the lists. There's a frame between any two
// keys.
fn open_board() -> BrowserTab {
  tab = open_tab("/")
  tab.set_frame_rate(12)
  use_real_list(tab)
  tab.press("d")
  tab
}

fn press_each(tab: BrowserTab, keys: [Text]) {
  for key in keys {
    tab.press(key)
    wait(100ms)
  }
}

fn keys_for(words: Str) -> List<Text> {
  var keys = List<Text>()
  for key in words.chars {
    keys.push(if key == ' ' { "space" } else { "{key}" })
  }

  keys
}

test "Tab comes to Staff straight from the vacation's button, and to Muffle from Practice" {
  set_time_limit(5m)
  tab = open_board()
  for (control, list) in [(css(".vacation"), "Staff"), ("Practice", "Muffle")] {
    tab.press_in(control, "tab")
    expect tab.is_focused(list)
  }
}

test "typing the staff that's already chosen changes nothing, even in a banquet's entry" {
  set_time_limit(5m)
  tab = open_house()
  tab.set_frame_rate(12)
  press_each(tab, ["d", "b", "p"])
  tab_to(tab, "Staff")
  press_each(tab, keys_for("2,400"))
  wait(3s)
  expect marks(tab) == ["Banquet"] and tab.count(css(".absent span")) == 0
  expect tab.has_text(css(".emergencies"), "Neither changed.")
}

test "a staff is chosen by its number, with or without the comma, or by the arrows" {
  set_time_limit(5m)
  tab = open_board()
  tab.press("p")
  tab_to(tab, "Staff")
  press_each(tab, each(keys_for("1800"), keys_for("1,800"), ["up", "up", "tab"]))
  wait(3s)
  expect marks(tab) == ["Staff 1,800"]
  expect tab.value("Staff") == "1800" and tab.is_visible("600 leaving")
}

test "only the room where the viewer stops is muffled and marked" {
  set_time_limit(5m)
  tab = open_board()
  tab.press("p")
  tab_to(tab, "Muffle")
  for _ in 0..2 {
    press_each(tab, keys_for("Long garret"))
    wait(3s)
    expect marks(tab) == ["Long garret"]
  }

  press_each(tab, ["down", "down", "down"])
  wait(3s)
  expect marks(tab) == ["Long garret", "Nursery"] and tab.value("Muffle") == "nursery"
}

test "a keyboard picks a room by its initial or by the arrows, and sets off none of the page's keys" {
  set_time_limit(5m)
  tab = open_house()
  use_real_list(tab)
  tab.press("d")
  tab_to(tab, "Muffle")
  for key in ["l", "l", "down"] {
    tab.press(key)
    wait(1250ms)
  }

  expect marks(tab) == ["Long garret", "Library", "Breakfast room"] and tab.value("Staff") == "2400"

  tab.press("?")
  expect tab.has_text(css(".help"), "ties a cloth round one room's bells")
  expect tab.has_text(css(".help"), "counts after a second without a key")
}

test "a pointer's choice, Enter, L and R count at once, in place of what was being passed" {
  set_time_limit(5m)
  tab = open_board()
  tab_to(tab, "Staff")
  press_each(tab, ["up", "up", "l"])
  expect marks(tab) == ["Staff 1,500"]
  press_each(tab, ["6", "r"])
  press_each(tab, ["3", "enter"])
  expect marks(tab) == ["Staff 1,500", "Staff 900", "Staff 300"]

  press_each(tab, ["down"])
  tab.type("Staff", "2100")
  for pause in [100ms, 2s] {
    wait(pause)
    expect marks(tab)[3..] == ["Staff 2,100"] and tab.value("Staff") == "2100"
  }
}

test "a number or a name that isn't on the list chooses nothing" {
  set_time_limit(5m)
  tab = open_board()
  for (list, words) in [("Staff", "1700"), ("Muffle", "lounge")] {
    tab_to(tab, list)
    press_each(tab, keys_for(words))
  }

  wait(1200ms)
  expect marks(tab).is_empty() and tab.value("Staff") == "2400" and tab.value("Muffle") == ""
}

test "a room that was passed doesn't count while the viewer goes on in the dropped-down list" {
  set_time_limit(5m)
  tab = open_board()
  tab_to(tab, "Muffle")
  press_each(tab, ["down", "space"])
  wait(1500ms)
  expect marks(tab).is_empty()
  press_each(tab, ["down", "enter"])
  expect marks(tab) == ["Long garret"]
}

const moving_keys: List<Text> = ["up", "down", "left", "right", "home", "end", "pageup", "pagedown"]

// Keys that wander through a list, and then come to one of its choices by name or by the arrows.
fn route_to(names: [Text], goal: Size, edit luck: random.Rng) -> List<Text> {
  var keys = List<Text>()
  for _ in 0..luck.below(3) {
    if luck.chance(0.4) {
      keys.extend(keys_for(names[luck.below(names.size)].first_bytes(2)))
    }

    keys.push(moving_keys[luck.below(moving_keys.size)])
  }

  keys + match luck.below(4) {
    0 => ["home"] + List.filled(goal, "down")
    1 => ["end"] + List.filled(names.size - 1 - goal, "up")
    2 => keys_for(names[goal])
    else => keys_for(names[goal].replace(",", "").lower_ascii())
  }
}

test "by any route through either list, the house gets just the choice where the viewer stops" {
  set_time_limit(5m)
  (list, options, neighbor) = each(
    ("Staff", "label:not(.muffle) option", ".vacation"),
    ("Muffle", ".muffle option", "[role=switch]"),
  )

  tab = open_board()
  tab.set_frame_rate(4)
  names = tab.texts(css(options))
  var luck = random.new(23), expected = List<Text>()
  var chosen = if list == "Staff" { names.size - 1 } else { 0 }
  for _ in 0..16 {
    goal: Size = if luck.chance(0.25) { chosen } else { luck.below(names.size) }
    tab.focus(css(neighbor))
    tab_to(tab, list)
    for key in route_to(names, goal, edit luck) {
      wait(if luck.chance(0.1) { 900ms } else { 250ms })
      expect marks(tab) == expected
      tab.press(key)
    }

    match luck.below(5) {
      0 => tab.press("tab")
      1 => tab.press("shift+tab")
      2 => tab.click(css(".mean-wait"))
      else => wait(1s)
    }

    if goal != chosen {
      name = names[goal].replace("No room", "No muffle")
      expected.push(if list == "Staff" { "Staff {name}" } else { name })
    }

    chosen = goal
    wait(300ms)
    expect marks(tab) == expected
  }
}

fn click_the_word(tab: BrowserTab) { click_in(tab, css(".muffle"), 8, 8) }

fn read_the_help(tab: BrowserTab) { press_each(tab, ["?", "escape"]) }

test "after a click on the list, the page's keys still work, and don't move the cloth" {
  set_time_limit(5m)
  tab = open_tab("/")
  use_real_list(tab)
  tab.click("Muffle")
  tab.press("escape")
  tab.type("Muffle", "Nursery")
  tab.press("p")
  expect tab.is_focused("Muffle") and tab.value("Muffle") == "nursery"
  expect is_paused(tab)

  for key in ["tab", "shift+tab", "p"] { tab.press(key) }
  expect tab.value("Muffle") == "pantry" and is_paused(tab)
}

test "after a room is chosen by pointer, P pauses, even once the focus has been away" {
  set_time_limit(5m)
  tab = open_board()
  tab.click("Muffle")
  tab.press("escape")
  tab.type("Muffle", "West garret")
  if each(true, false) { read_the_help(tab) } else { visit_another_tab(tab) }
  tab.press("p")
  wait(3s)
  expect is_paused(tab) and marks(tab) == ["West garret"]
}

test "after a click on the word Muffle, P pauses" {
  set_time_limit(5m)
  tab = open_board()
  click_the_word(tab)
  expect tab.is_focused("Muffle")
  tab.press("p")
  wait(3s)
  expect is_paused(tab) and marks(tab).is_empty() and tab.value("Muffle") == ""
}

type Arrival = tab | shift_tab | click | click_on_word | tap_on_word

fn arrive(tab: BrowserTab, way: Arrival) {
  match way {
    :tab => tab.press_in("Practice", "tab")
    :shift_tab => tab.press_in("Daybook", "shift+tab")
    :click => {
      tab.click("Muffle")
      tab.press("escape")
    }
    :click_on_word => click_the_word(tab)
    :tap_on_word => tap_in(tab, css(".muffle"), 8, 8)
  }
}

test "a letter picks a room just when the viewer last came by Tab, and is otherwise the page's" {
  set_time_limit(5m)
  tab = open_board()
  for j, earlier in Arrival.all {
    for k, latest in Arrival.all {
      arrive(tab, earlier)
      arrive(tab, latest)

      // Each way of arriving meets each detour.
      match (j + k) % 5 {
        0 => read_the_help(tab)
        1 => press_each(tab, ["?", "tab", "escape"])
        2 => visit_another_tab(tab)
        3 => tab.press("down")
        else => {}
      }

      tab.press("home")
      was_paused = is_paused(tab)
      tab.press("p")
      expect tab.is_focused("Muffle")
      expect (tab.value("Muffle"), is_paused(tab))
        == if latest is :tab | :shift_tab { ("pantry", was_paused) } else { ("", not was_paused) }
    }
  }
}
