import shading { vec2 }
import test_tabs { BoundingBox, css, open_tab, role, wait }
import extra/gestures { Motion }
import ./life/carpets
import ./life/census { take_census }
import ./life/haunts
import ./life/plan { Room }
import ./life/portrait { portrait_of }
import ./life/world { World }
import ./looking {
  color_at, colors_above, colors_in, colors_on_floor, draw, is_flame, is_green, is_greenish,
  is_pale, is_red, is_sooty, is_threadbare, is_white, trade_by_hue, trade_of_style,
}
import ./rules/trades { Trade }
import ./visiting {
  canvas, click_at, follow_dishwasher, is_paused, marks, number_in, open_house, opening_twin,
  point_at, tab_through, whole_house,
}

with test_tabs

test "the house stands between the sky and the earth, and each room has its own wallpaper" {
  set_time_limit(5m)
  tab = open_house()
  draw(tab)
  whole = whole_house(tab)
  sky = color_at(tab, whole, vec2(1400, -60))
  expect sky.b > 180 and sky.b > sky.r + 40
  earth = color_at(tab, whole, vec2(1400, 635))
  expect earth.r > earth.b and earth.r < 100

  sun = color_at(tab, whole, vec2(360, -112))
  expect sun.r > 240 and sun.b < 140

  rose = color_at(tab, whole, Room.rose_bedroom.on_floor(200, -1.25))
  blue = color_at(tab, whole, Room.blue_bedroom.on_floor(200, -1.25))
  expect rose.r > rose.b + 20 and blue.b > blue.r + 10
}

test "an upright phone shows earth all the way down, however far out it's zoomed" {
  set_time_limit(5m)
  tab = open_house()
  tab.resize(390, 800)
  draw(tab)

  // The whole house is in view, and ends about two thirds of the way down.
  height = tab.bounding_box(canvas).height
  under = List.filled_by(30, k => tab.color_at(canvas, F64(k) * 13, height * (0.7 + F64(k) * 0.01)))
  expect under.all(color => 45 < color.r < 100 and color.r > color.b + 12)
}

test "aprons take the colors of the trades that work in each room, and the reserve sleeps" {
  set_time_limit(5m)
  tab = open_house()
  wait(50s)
  draw(tab)
  whole = whole_house(tab)
  (kitchen, cinders) =
    (colors_on_floor(tab, whole, :kitchen), colors_on_floor(tab, whole, :cinder_room))
  expect kitchen.count(is_red) > kitchen.count(is_green) + 2
  expect cinders.count(is_green) > cinders.count(is_red) + 5

  // In the scullery, only the plates that the mice carry are white.
  expect colors_on_floor(tab, whole, :scullery).count(is_white) > 0

  garret = colors_on_floor(tab, whole, :long_garret)
  expect garret.count(color => color.r > 120 and color.b > 100) > 30
  expect garret.count(is_red) + garret.count(is_green) < 3

  tab.click("Cooks")
  draw(tab)
  expect colors_on_floor(tab, whole, :kitchen).count(is_red) > 2
  expect colors_on_floor(tab, whole, :cinder_room).count(is_green) == 0
}

test "each trade has the same color on its plaque as on the aprons in its workroom" {
  set_time_limit(5m)
  tab = open_house()
  wait(40s)
  tab.click("Pause")
  whole = whole_house(tab)
  for trade in Trade.all {
    expect trade_of_style(tab.attribute(css(".plaque.{trade.name}"), "style") else "") == trade

    // With the other mice faded, only this trade's aprons are both bright and colorful.
    tab.click(trade.workers)
    draw(tab)
    hues = colors_on_floor(tab, whole, haunts.workroom_of(trade))
      .filter(color => max(color.r, max(color.g, color.b)) > 170)
      .filter_map(color => trade_by_hue(F32(color.r), F32(color.g), F32(color.b)))
    expect hues.count(hue => hue == trade) * 2 > hues.size
  }
}

test "fires burn, tables are laid, beds are made and the stores are stocked" {
  set_time_limit(5m)
  tab = open_house()
  draw(tab)
  expect colors_above(tab, :library, :hearth, 12, 22).count(is_flame) > 40
  expect colors_above(tab, :tea_room, :dining_table, 11, 20).count(is_pale) > 15
  expect colors_above(tab, :banquet_hall, :banquet_table, 13, 23).count(is_pale) < 3
  expect colors_above(tab, :banquet_hall, :banquet_table, 27, 31).count(is_greenish) == 0

  // Every fourth sheet is blue, and nothing else is at that height.
  sheets = [Room.rose_bedroom, :nursery, :fern_bedroom].flat_map(
    room => colors_above(tab, room, :bed, 8, 20)
  )
  expect sheets.count(color => color.b > 170 and color.b > color.r + 20) > 10

  // The dolls' heads are seen against the library's dark bookcases.
  expect colors_above(tab, :library, :dining_table, 31, 34).count(color => color.r > 150) > 70

  whole = whole_house(tab)
  shelf = colors_in(tab, whole, Room.pantry.on_floor(30, -0.55), Room.pantry.on_floor(200, -0.35))
  heap = colors_in(
    tab,
    whole,
    Room.coal_cellar.on_floor(150, -0.4),
    Room.coal_cellar.on_floor(190, -0.25),
  )
  linen =
    colors_in(tab, whole, Room.linen_room.on_floor(30, -0.25), Room.linen_room.on_floor(260, -0.1))
  expect linen.count(color => color.b > 140) > 120
  expect shelf.count(color => color.b > 140) > 120 and heap.count(color => color.r < 90) > 200
}

test "a quiet bell hangs still, and a neglected one swings" {
  set_time_limit(5m)
  tab = open_house()
  whole = whole_house(tab)
  (quiet, ringing) = (Room.kitchen.on_floor(155, -1.26), Room.rose_bedroom.on_floor(170.5, -1.26))
  var quiet_looks = Set<List<Bool>>(), ringing_looks = Set<List<Bool>>()
  for _ in 0..3 {
    draw(tab)
    quiet_looks.add(
      List.filled_by(9, k => is_green(color_at(tab, whole, quiet + vec2(F32(k) - 4, 0))))
    )
    ringing_looks.add(
      List.filled_by(9, k => is_green(color_at(tab, whole, ringing + vec2(F32(k) - 4, 0))))
    )
  }

  expect quiet_looks.size == 1 and quiet_looks.all(look => look[4]) and ringing_looks.size > 1
}

test "by nightfall the carpets have worn along the busy lanes, and the fires light the rooms" {
  set_time_limit(8m)
  tab = open_house()
  whole = whole_house(tab)
  draw(tab)
  before = colors_on_floor(tab, whole, :laundry).count(is_threadbare)

  wait(90s)
  draw(tab)
  expect colors_on_floor(tab, whole, :laundry).count(is_threadbare) > before + 30
  corner =
    colors_in(tab, whole, Room.guest_room.on_floor(12, 0.4), Room.guest_room.on_floor(22, 0.8))
  expect corner.count(is_threadbare) == 0

  // The wear is drawn just where a twin of this house has had the most feet.
  var twin = World(1)
  twin.run_for(133)
  floors = twin.layout.sites.filter(site => site.room.storey >= 4 and site.at == site.foothold)
  trodden = floors.filter(site => carpets.steps_at(twin.carpets.steps, site.at) > 110)
  bare = trodden.count(site => is_threadbare(color_at(tab, whole, site.at)))
  expect trodden.size > 30 and bare * 2 > trodden.size

  // Nobody has made any work since the house opened, so the dolls do.
  expect tab.is_enabled("Throw a banquet")
  wait(10s)
  expect tab.is_visible("The dolls have decided to throw a banquet.")
  expect tab.is_disabled("0 of 708 dishes served")

  wait(30s)
  draw(tab)
  expect color_at(tab, whole, vec2(1400, 100)).g < 50
  by_fire = color_at(tab, whole, Room.rose_bedroom.on_floor(78, -0.2))
  far_end = color_at(tab, whole, Room.rose_bedroom.on_floor(272, -0.2))
  expect by_fire.r > far_end.r + 30 and by_fire.r > by_fire.b + 20
}

test "the dolls don't announce a banquet while the viewer's is still going on" {
  set_time_limit(5m)
  tab = open_house()
  tab.click("Throw a banquet")
  tab.click("Fast forward")

  // That's 142 seconds in the house, and the dolls' patience lasts for 140.
  wait(35500ms)
  expect number_in(tab, css(".mischief button", showing: "dishes served")) > 600
  expect not tab.is_visible("The dolls have decided to throw a banquet.")
  expect tab.is_visible("A pigeon has fallen down the west chimney.")
}

test "an order that makes no work doesn't put the dolls off" {
  set_time_limit(5m)
  tab = open_house()
  tab.click("Spill soot")
  click_at(tab, vec2(1400, 100))
  tab.click("Fast forward")

  // With the head start, that's 142 seconds in the house.
  wait(25s)
  expect tab.is_visible("The dolls have decided to throw a banquet.")
}

test "a banquet brings guests, and then dinners for them" {
  set_time_limit(5m)
  tab = open_house()
  tab.click("Throw a banquet")
  wait(300ms)
  expect tab.is_disabled("0 of 708 dishes served")

  // Its bell is soon in an uproar, whose red ripples reach down over the blue tablecloth.
  wait(7500ms)
  draw(tab)
  cloth = colors_in(
    tab,
    whole_house(tab),
    Room.banquet_hall.on_floor(230, -0.4),
    Room.banquet_hall.on_floor(260, -0.1),
  )
  expect cloth.count(color => color.r > color.b + 30) > 15

  // Some of the guests wear green, which nothing else behind the table is.
  expect colors_above(tab, :banquet_hall, :banquet_table, 27, 31).count(is_greenish) > 5

  wait(27s)
  draw(tab)
  expect colors_above(tab, :banquet_hall, :banquet_table, 13, 23).count(is_pale) > 15
  expect number_in(tab, css(".mischief button", showing: "dishes served")) > 80
}

test "soot lands where it's dragged, and the sweeps clear it" {
  set_time_limit(5m)
  tab = open_house()
  whole = whole_house(tab)
  tab.click("Spill soot")
  expect tab.is_visible("Press or drag in any room to spill soot.")
  point_at(tab, Room.blue_bedroom.on_floor(60, 0))
  tab.pointer_down()
  for step in 1..=3 {
    point_at(tab, Room.blue_bedroom.on_floor(60 + F32(step) * 50, 0))
  }

  tab.pointer_up()

  // Once the button is up, a move spills nothing, and nor does the other button.
  point_at(tab, Room.nursery.on_floor(100, 0))
  tab.right_click(canvas)
  wait(2500ms)
  draw(tab)
  expect colors_on_floor(tab, whole, :blue_bedroom).count(is_sooty) > 140
  expect colors_on_floor(tab, whole, :nursery).count(is_sooty) < 15

  wait(30s)
  draw(tab)
  expect colors_on_floor(tab, whole, :blue_bedroom).count(is_sooty) < 15
}

test "mice on vacation are seen at the seaside, in the color of the trade that was sent" {
  set_time_limit(5m)
  tab = open_house()
  expect tab.is_enabled("Send the best cooks on vacation")
  wait(15s)
  tab.click("Sweeps")
  sweeps = number_in(tab, css(".plaque.sweeping strong"))
  tab.click("Send the best sweeps on vacation")
  wait(300ms)
  expect (number_in(tab, css(".vacation")) - min(sweeps, 110)).abs() < 6
  expect tab.has_text(css(".vacation"), "sweeps are off for 90 s")

  tab.click("Sweeps")
  wait(42s)
  draw(tab)
  sand = colors_in(tab, whole_house(tab), haunts.at_seaside(0, 0.1), haunts.at_seaside(1, 0.9))
  expect sand.count(is_greenish) > 8
  expect sand.count(is_red) == 0
}

test "vacationers leave the pool in sight, even when every trade has a party away" {
  set_time_limit(5m)
  tab = open_house()
  wait(20s)
  for trade in Trade.all {
    tab.click(trade.workers)
    tab.press("v")
  }

  tab.click("Sweeps")
  wait(80s)
  draw(tab)
  (whole, half) = (whole_house(tab), haunts.pool_size * 0.33)
  pool = colors_in(tab, whole, haunts.pool_center - half, haunts.pool_center + half)
  expect pool.all(color => color.b > color.r + 30)
}

test "a click on a mouse follows it, with a marker and a card" {
  set_time_limit(5m)
  tab = open_house()
  var twin = World(1)
  twin.run_for(43)

  // This one sleeps on the floor at the front, and will for some time.
  sleeper = List.filled_by(20, k => Size(1109 + k * 10)).first_where(k => {
    twin.household.servants[k].tolerances.all(tolerance => tolerance.level > 7800)
  }) else panic("no heavy sleeper")

  bunk = twin.mice[sleeper].walker.at
  click_at(tab, bunk - vec2(0, 4))
  wait(4s)
  expect tab.texts(css(".mouse-card h2")) == [portrait_of(twin, sleeper).name]
  expect tab.texts(css(".mouse-card p")) == ["No trade yet", "Asleep in the attic"]
  coal = twin.household.servants[sleeper].tolerance(:stoking)
  expect tab.name_of(css(".gauge", text: "Coal")).ends_with("can bear {coal}")
  (track, notch) = (tab.bounding_boxes(css(".track"))[4], tab.bounding_boxes(css(".notch"))[4])
  expect ((notch.x - track.x) / track.width).is_near(F64(coal) / 10_000.0, 0.015)

  draw(tab)
  var close = whole_house(tab)
  close.glide_to(bunk, 3, 100)
  marker = color_at(tab, close, bunk - vec2(0, 22))
  expect marker.r > 225 and marker.b > 215
  tab.click("Stop following")
  expect tab.count(css(".mouse-card")) == 0
}

test "Escape stops following a mouse, and lets none go" {
  set_time_limit(5m)
  tab = open_house()
  tab.click("Daybook")
  tab.click("Pause")
  click_at(tab, Room.long_garret.on_floor(270, 0.6))
  wait(300ms)
  expect tab.texts(css(".mouse-card .doing")) == ["Asleep in the attic"]

  tab.press("escape")
  wait(300ms)
  expect tab.count(css(".mouse-card")) == 0
  expect tab.value("Staff") == "2400" and marks(tab).is_empty()
}

test "a working mouse's card says why it went, and has a gauge in each trade's color" {
  set_time_limit(5m)
  tab = open_house()
  follow_dishwasher(tab)
  expect tab.texts(css(".mouse-card .doing"))
    == ["Taking a dirty plate back by way of the scullery"]
  why = tab.texts(css(".mouse-card .why"))[0].replace(",", "").replace(".", "")
  ["Heard", heard, "and", "could", "bear", bearable] =
    why.words().list() else panic("it says {why}")
  expect heard.to_int() is some(ringing) and bearable.to_int() is some(limit) and ringing > limit
  for trade in Trade.all {
    expect trade_of_style(tab.attribute(css(".gauge", text: trade.work), "style") else "") == trade
  }
}

test "with a trade picked out, a click on one of its mice doesn't follow a faded one beside it" {
  set_time_limit(5m)
  tab = open_house()
  wait(20s)
  tab.click("Pause")
  tab.click("Sweeps")
  draw(tab)

  // The stokers in the coal cellar are faded, and only the sweeps' aprons are green.
  whole = whole_house(tab)
  aprons = List
    .filled_by(300, k => Room.coal_cellar.on_floor(15 + F32(k / 5) * 4, 0.2 + F32(k % 5) * 0.12))
    .filter(at => is_green(color_at(tab, whole, at)))
  expect aprons.size > 2
  for apron in aprons {
    click_at(tab, apron - vec2(0, 5))
    wait(300ms)
    expect tab.texts(css(".mouse-card hgroup p")) == ["One of the sweeps"]
    tab.click("Stop following")
    tab.click("Show all")
  }
}

test "the house can be paused and hurried, by a button or a key" {
  set_time_limit(5m)
  tab = open_house()
  tab.click("Pause")
  tab.press("v")
  wait(3s)
  expect tab.has_text(css(".vacation"), "cooks are off for 90 s")

  // That's ten seconds in the house, and the last census was a moment before their end.
  tab.press("f")
  wait(2500ms)
  expect tab.attribute("Fast forward", "aria-pressed") == "true"
  expect tab.has_text(css(".vacation"), "cooks are off for 81 s")
}

test "V sends the cooks on vacation, or else the trade that's picked out, and each just once" {
  set_time_limit(5m)
  tab = open_house()
  tab.click("Daybook")
  tab.click("Pause")
  tab.press("v")
  tab.click("Stokers")
  for _ in 0..2 {
    tab.press("v")
    wait(300ms)
  }

  expect marks(tab) == ["Cooks' vacation", "Stokers' vacation"]
  expect tab.has_text(css(".vacation"), "stokers are off for 90 s")
}

test "a viewer with only a keyboard can learn the picture's keys, aim and follow a mouse" {
  set_time_limit(5m)
  tab = open_house()
  expect not tab.is_visible(css(".aim"))
  tab.press("tab")
  expect tab.is_focused(canvas) and tab.is_visible(css(".aim"))
  (aim, stage) = (tab.bounding_box(css(".aim")), tab.bounding_box(canvas))
  expect (aim.x + aim.width / 2).is_near(stage.width / 2, 1)
  expect (aim.y + aim.height / 2).is_near(stage.height / 2, 1)

  // This goes up to the sleepers in the long garret.
  for _ in 0..2 { tab.press("+") }
  while tab.bounding_box(css("text", text: "Long garret")).y < stage.height / 2 + 40 {
    tab.press("up")
  }

  tab.press("enter")
  wait(300ms)
  expect tab.count(css(".mouse-card")) == 1

  tab.press("?")
  expect ["arrow", "Enter"].all(key => tab.has_text(css(".help"), key))
  expect tab.texts(css(".help p strong")) == ["Staff", "Practice", "Muffle", "Daybook"]
  expect tab.bounding_box(css(".help h2")).y > 0
}

test "Tab brings up every tip that a pointer can" {
  set_time_limit(5m)
  tab = open_tab("/")
  tab.resize(1440, 860)
  var tips = List<Text>()
  tab_through(tab, css(".vacation"), () => {
    wait(1s)
    tips.extend(tab.texts(role(:tooltip)))
  })

  expect tips.size == tab.count(css("[data-tip]"))
  expect tips.has("The size of each trade, over up to six minutes")
}

test "holding any key down does just what one press does" {
  set_time_limit(5m)
  tab = open_tab("/")
  var switched = 0
  for key in "abcdefghijklmnopqrstuvwxyz".chars {
    before = tab.count(css("[aria-pressed=true]"))
    tab.key_down("{key}")
    pressed = tab.count(css("[aria-pressed=true]"))
    tab.key_repeat("{key}")
    expect tab.count(css("[aria-pressed=true]")) == pressed
    tab.key_up("{key}")
    if pressed != before { switched += 1 }
  }

  // Those are F, H and S, since P takes over from F.
  expect switched == 3 and is_paused(tab)
}

test "the bells are silent until they're asked for, and then ring without a fault" {
  set_time_limit(5m)
  tab = open_house()
  expect tab.attribute("Hear the bells", "aria-pressed") == "false"
  tab.click("Hear the bells")
  wait(5s)
  expect tab.attribute("Hear the bells", "aria-pressed") == "true"
}

test "the board and the ledger show the census of the same house" {
  set_time_limit(5m)
  (twin, readings) = opening_twin()
  census = take_census(twin)
  expected = census.trades.map(
    count => "{count.trade.workers} {count.specialists} {count.waiting} to do"
  ) + ["Reserve {census.reserve.with_commas()} {census.learners} learning"]
  expect census.trades.all(count => count.specialists > 20 and count.waiting > 20)
  tab = open_tab("/")
  expect tab.texts(css(".plaque")) == expected

  // The history's bands are stacked from the cooks up, and the topmost is drawn first.
  for trade in Trade.all {
    band = css(".history polygon:nth-child({6 - Int(trade)})")
    expect trade_of_style(tab.attribute(band, "fill") else "") == trade
    corners = (tab.attribute(band, "points") else "").words().list()
    expect corners.size == 23
    for k, reading in readings {
      expect corners[k + 1] == "{k},{-reading.sizes[..=Int(trade)].sum()}"
    }
  }

  tab.click("How the house works")
  ledger = tab.texts(css(".ledger li"))
  expect ledger.map(line => line.cut(':').0) == ["900 plates", "600 sheets", "800 lumps of coal"]
  for k, count in census.goods {
    expect ledger[k].ends_with(
      ": {count.stored} in store, {count.in_rooms} in use and {count.carried} being carried"
    )
  }

  tab.click("Back to the house")
  expect tab.count(css(".ledger")) == 0
}

test "the picture and the rooms' names zoom and pan together" {
  set_time_limit(5m)
  tab = open_house()
  tab.click("Zoom in")
  tab.point_at(canvas, 500, 300)
  tab.pointer_down()
  tab.point_at(canvas, 800, 300)
  tab.pointer_up()
  draw(tab)

  var through = whole_house(tab)
  through.follow(Motion { x: F64(through.window.x / 2), y: F64(through.window.y / 2), scale: 2 })
  through.follow(Motion { x: 800, y: 300, dx: 300 })
  name = tab.bounding_box(css("text", text: "Nursery"))
  joist = Room.nursery.on_floor(Room.nursery.width() / 2, 1.12)
  expect (through.to_window(joist).x - F32(name.x + name.width / 2)).abs() < 3
  expect (through.to_window(joist).y - F32(name.y + name.height / 2)).abs() < 3
  expect color_at(tab, through, joist).b > 180
}

test "the house is drawn again after the GPU is lost" {
  set_time_limit(5m)
  tab = open_house()
  tab.lose_gpu(missing_for: 3s)
  wait(2500ms)
  expect tab.is_visible("This page needs WebGPU.") and tab.count(css(".room-names, .hint")) == 0
  wait(2s)
  draw(tab)
  expect tab.count(css(".room-names, .hint")) == 2
  expect color_at(tab, whole_house(tab), vec2(1400, -60)).b > 180
}

test "the board and its buttons fit the window" {
  set_time_limit(5m)
  tab = open_tab("/")
  for (width, height) in [(390, 800), (820, 1100), (1200, 700), (1440, 860)] {
    tab.resize(width, height)
    expect not tab.overflows_horizontally(css(".board, .plaque, .mischief button"))
    for box in tab.bounding_boxes(css("button")) {
      expect box.x + box.width <= F64(width) and box.y + box.height <= F64(height)
    }
  }
}

// These are phones both ways up, and windows on each side of the style sheet's limits.
const window_sizes: List<(Int, Int)> = [
  (320, 568), (360, 640), (390, 664), (600, 481), (601, 481), (667, 375), (844, 390), (860, 481),
  (861, 481), (932, 430), (981, 600), (1151, 480), (1361, 481), (1440, 860),
]

test "in any window, every figure can be read, and nothing hides the followed mouse" {
  set_time_limit(5m)
  tab = open_house()

  // Soot in every room gives the board its longest figures.
  tab.click("Spill soot")
  for room in Room.all {
    for x in [50, 140, 230] { click_at(tab, room.on_floor(F32(x) * room.width() / 280, 0)) }
  }

  tab.click("Spill soot")
  wait(5s)
  follow_dishwasher(tab)
  for key in ["b", "v", "s"] { tab.press(key) }
  tab.type("Staff", "1200")
  wait(300ms)
  expect number_in(tab, css(".sweeping small")) > 999 and tab.count(css(".absent span")) == 2

  for (width, height) in window_sizes {
    tab.resize(width, height)
    expect not tab.overflows_horizontally(css(".board, .plaque, .mischief button, .mouse-card"))
    expect not tab.overflows_horizontally(css(".management"))
    controls = tab.bounding_boxes(css(".management > *"))
    for k, box in controls { expect controls[..k].all(other => not box.overlaps(other)) }
    (stage, card) = (tab.bounding_box(canvas), tab.bounding_box(css(".mouse-card")))
    expect card.y + card.height <= stage.height
    for gauge in tab.bounding_boxes(css(".gauge")) {
      expect gauge.y + gauge.height <= card.y + card.height
    }

    mouse = BoundingBox { x: stage.width / 2 - 8, y: stage.height / 2 - 12, width: 16, height: 16 }
    others = tab.bounding_boxes(css("h1, .hint, .toolbar, .stage button:not(.mouse-card *)"))
    expect not card.overlaps(mouse) and others.all(other => not card.overlaps(other))

    // The daybook takes its room from the picture, and covers nothing.
    tab.press("d")
    expect not tab.overflows_horizontally(css(".daybook, .waits, .waits td, .waits th"))
    (smaller, daybook) = (tab.bounding_box(canvas), tab.bounding_box(css(".daybook")))
    expect smaller.width * smaller.height > stage.width * stage.height * 0.4
    expect daybook.width > 260 and daybook.height > 180 and daybook.x + daybook.width <= F64(width)
    expect tab.bounding_boxes(css("canvas, .board, .toolbar")).all(box => not daybook.overlaps(box))
    middle = BoundingBox { ..mouse, x: smaller.width / 2 - 8, y: smaller.height / 2 - 12 }
    expect not tab.bounding_box(css(".mouse-card")).overlaps(middle)
    tab.press("d")
  }
}

test "a browser with no GPU is told so" {
  tab = open_tab("/")
  expect tab.is_visible("This page needs WebGPU.")

  // There's no picture to label, or to click on.
  expect tab.count(css(".room-names, .hint")) == 0
  tab.click("Spill soot")
  expect tab.count(css(".hint")) == 0
}
