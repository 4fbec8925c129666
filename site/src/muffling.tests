// The page's list for muffling a room, and the cloth in its picture.
import shading { vec2 }
import test_tabs { BrowserTab, css, open_tab, wait }
import ./life/plan { Room }
import ./looking { color_at, draw, is_white }
import ./visiting { is_paused, marks, open_house, tab_to, use_real_list, whole_house }

with test_tabs

test "the list has every room, and each change is marked at once, even while the house is paused" {
  set_time_limit(5m)
  tab = open_house()
  expect tab.texts(css(".muffle option")) == ["No room"] + Room.all.map(room => "{room.title}")
  expect tab.value("Muffle") == ""

  tab.click("Pause")
  tab.click("Daybook")
  for choice in ["No room", "Long garret", "Long garret"] {
    tab.type("Muffle", choice)
    wait(250ms)
  }

  expect marks(tab) == ["Long garret"]
  for choice in ["Nursery", "No room"] {
    tab.type("Muffle", choice)
    wait(250ms)
  }

  expect marks(tab) == ["Long garret", "Nursery", "No muffle"]
  expect tab.texts(css(".daybook h2 small")) == ["0:42"] and tab.count(css(".emergencies li")) == 0
}

// The rooms that have a patch of white just under their bells.
fn with_cloth(tab: BrowserTab) -> List<Room> {
  draw(tab)
  whole = whole_house(tab)
  Room.all.filter(room => {
    hook = vec2(room.middle(), plan.ceiling_y(room.storey))
    colors = List.filled_by(12, k => {
      color_at(tab, whole, hook + vec2(F32(k % 6) * 4 - 10, 18 + F32(k / 6) * 7))
    })

    colors.count(is_white) >= 7
  })
}

test "the cloth is seen on just the muffled room's bells, at once, by day and by night" {
  set_time_limit(8m)
  tab = open_house()
  if each(false, true) {
    tab.click("Fast forward")
    wait(32s)
  }

  tab.click("Pause")
  expect with_cloth(tab).is_empty()
  for room in [Room.west_garret, :east_garret, :long_garret, :nursery] {
    tab.type("Muffle", room.title)
    expect with_cloth(tab) == [room]
  }

  tab.type("Muffle", "No room")
  expect with_cloth(tab).is_empty()
}

test "muffling doesn't put the dolls off" {
  set_time_limit(5m)
  tab = open_house()
  wait(30s)
  is_muffled = each(false, true)
  if is_muffled { tab.type("Muffle", "West garret") }
  tab.click("Daybook")
  tab.click("Fast forward")
  wait(18s)
  expect tab.texts(css(".flags .sr-only"))
    == if is_muffled { ["at 1:12", "at 2:20"] } else { ["at 2:20"] }
  expect tab.is_visible("The dolls have decided to throw a banquet.")
}

test "a keyboard picks a room by its initial or by the arrows, and sets off none of the page's keys" {
  set_time_limit(5m)
  tab = open_house()
  use_real_list(tab)
  tab.press("d")
  tab_to(tab, "Muffle")
  for key in ["l", "l", "down"] {
    tab.press(key)
    wait(1250ms)
  }

  expect marks(tab) == ["Long garret", "Library", "Breakfast room"] and tab.value("Staff") == "2400"

  tab.press("?")
  expect tab.has_text(css(".help"), "ties a cloth round one room's bells")
  expect tab.has_text(css(".help"), "counts after a second without a key")
}

test "after a click on the list, the page's keys still work, and don't move the cloth" {
  set_time_limit(5m)
  tab = open_tab("/")
  use_real_list(tab)
  tab.click("Muffle")
  tab.press("escape")
  tab.type("Muffle", "Nursery")
  tab.press("p")
  expect tab.is_focused("Muffle") and tab.value("Muffle") == "nursery"
  expect is_paused(tab)

  for key in ["tab", "shift+tab", "p"] { tab.press(key) }
  expect tab.value("Muffle") == "pantry" and is_paused(tab)
}
