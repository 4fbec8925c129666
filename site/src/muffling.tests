// The page's list for muffling a room, and the cloth in its picture.
import shading { vec2 }
import test_tabs { BrowserTab, css, wait }
import ./life/plan { Room }
import ./looking { color_at, draw, is_white }
import ./visiting { marks, open_house, whole_house }

with test_tabs

test "the list has every room, and each change is marked at once, even while the house is paused" {
  set_time_limit(5m)
  tab = open_house()
  expect tab.texts(css(".muffle option")) == ["No room"] + Room.all.map(room => "{room.title}")
  expect tab.value("Muffle") == ""

  tab.click("Pause")
  tab.click("Daybook")
  for choice in ["No room", "Long garret", "Long garret"] {
    tab.type("Muffle", choice)
    wait(250ms)
  }

  expect marks(tab) == ["Long garret"]
  for choice in ["Nursery", "No room"] {
    tab.type("Muffle", choice)
    wait(250ms)
  }

  expect marks(tab) == ["Long garret", "Nursery", "No muffle"]
  expect tab.texts(css(".daybook h2 small")) == ["0:42"] and tab.count(css(".emergencies li")) == 0
}

// The rooms that have a patch of white just under their bells.
fn with_cloth(tab: BrowserTab) -> List<Room> {
  draw(tab)
  whole = whole_house(tab)
  Room.all.filter(room => {
    hook = vec2(room.middle(), plan.ceiling_y(room.storey))
    colors = List.filled_by(12, k => {
      color_at(tab, whole, hook + vec2(F32(k % 6) * 4 - 10, 18 + F32(k / 6) * 7))
    })

    colors.count(is_white) >= 7
  })
}

test "the cloth is seen on just the muffled room's bells, at once, by day and by night" {
  set_time_limit(8m)
  tab = open_house()
  if each(false, true) {
    tab.click("Fast forward")
    wait(32s)
  }

  tab.click("Pause")
  expect with_cloth(tab).is_empty()
  for room in [Room.west_garret, :east_garret, :long_garret, :nursery] {
    tab.type("Muffle", room.title)
    expect with_cloth(tab) == [room]
  }

  tab.type("Muffle", "No room")
  expect with_cloth(tab).is_empty()
}
