// Following a mouse, and what its card says.
import shading { vec2 }
import test_tabs { css, wait }
import ./life/plan { Room }
import ./life/portrait { portrait_of }
import ./life/world { World }
import ./looking { color_at, draw, is_green, trade_of_style }
import ./rules/trades { Trade }
import ./visiting { click_at, follow_dishwasher, marks, open_house, whole_house }

with test_tabs

test "a click on a mouse follows it, with a marker and a card" {
  set_time_limit(5m)
  tab = open_house()
  var twin = World(1)
  twin.run_for(43)

  // This one sleeps on the floor at the front, and will for some time.
  sleeper = List.filled_by(20, k => Size(1109 + k * 10)).first_where(k => {
    twin.household.servants[k].tolerances.all(tolerance => tolerance.level > 7800)
  }) else panic("no heavy sleeper")

  bunk = twin.mice[sleeper].walker.at
  click_at(tab, bunk - vec2(0, 4))
  wait(4s)
  expect tab.texts(css(".mouse-card h2")) == [portrait_of(twin, sleeper).name]
  expect tab.texts(css(".mouse-card p")) == ["No trade yet", "Asleep in the attic"]
  coal = twin.household.servants[sleeper].tolerance(:stoking)
  expect tab.name_of(css(".gauge", text: "Coal")).ends_with("can bear {coal}")
  (track, notch) = (tab.bounding_boxes(css(".track"))[4], tab.bounding_boxes(css(".notch"))[4])
  expect ((notch.x - track.x) / track.width).is_near(F64(coal) / 10_000.0, 0.015)

  draw(tab)
  var close = whole_house(tab)
  close.glide_to(bunk, 3, 100)
  marker = color_at(tab, close, bunk - vec2(0, 22))
  expect marker.r > 225 and marker.b > 215
  tab.click("Stop following")
  expect tab.count(css(".mouse-card")) == 0
}

test "Escape stops following a mouse, and lets none go" {
  set_time_limit(5m)
  tab = open_house()
  tab.click("Daybook")
  tab.click("Pause")
  click_at(tab, Room.long_garret.on_floor(270, 0.6))
  wait(300ms)
  expect tab.texts(css(".mouse-card .doing")) == ["Asleep in the attic"]

  tab.press("escape")
  wait(300ms)
  expect tab.count(css(".mouse-card")) == 0
  expect tab.value("Staff") == "2400" and marks(tab).is_empty()
}

test "a working mouse's card says why it went, and has a gauge in each trade's color" {
  set_time_limit(5m)
  tab = open_house()
  follow_dishwasher(tab)
  expect tab.texts(css(".mouse-card .doing"))
    == ["Taking a dirty plate back by way of the scullery"]
  why = tab.texts(css(".mouse-card .why"))[0].replace(",", "").replace(".", "")
  ["Heard", heard, "and", "could", "bear", bearable] =
    why.words().list() else panic("it says {why}")
  expect heard.to_int() is some(ringing) and bearable.to_int() is some(limit) and ringing > limit
  for trade in Trade.all {
    expect trade_of_style(tab.attribute(css(".gauge", text: trade.work), "style") else "") == trade
  }
}

test "with a trade picked out, a click on one of its mice doesn't follow a faded one beside it" {
  set_time_limit(5m)
  tab = open_house()
  wait(20s)
  tab.click("Pause")
  tab.click("Sweeps")
  draw(tab)

  // The stokers in the coal cellar are faded, and only the sweeps' aprons are green.
  whole = whole_house(tab)
  aprons = List
    .filled_by(300, k => Room.coal_cellar.on_floor(15 + F32(k / 5) * 4, 0.2 + F32(k % 5) * 0.12))
    .filter(at => is_green(color_at(tab, whole, at)))
  expect aprons.size > 2
  for apron in aprons {
    click_at(tab, apron - vec2(0, 5))
    wait(300ms)
    expect tab.texts(css(".mouse-card hgroup p")) == ["One of the sweeps"]
    tab.click("Stop following")
    tab.click("Show all")
  }
}
