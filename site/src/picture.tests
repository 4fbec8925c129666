// What the picture shows of a house that nobody has disturbed.
import shading { vec2 }
import test_tabs { css, wait }
import extra/gestures { Motion }
import ./life/carpets
import ./life/haunts
import ./life/plan { Room }
import ./life/world { World }
import ./looking {
  color_at, colors_above, colors_in, colors_on_floor, draw, is_flame, is_green, is_greenish,
  is_pale, is_red, is_threadbare, is_white, trade_by_hue, trade_of_style,
}
import ./rules/trades { Trade }
import ./visiting { canvas, open_house, whole_house }

with test_tabs

test "the house stands between the sky and the earth, and each room has its own wallpaper" {
  set_time_limit(5m)
  tab = open_house()
  draw(tab)
  whole = whole_house(tab)
  sky = color_at(tab, whole, vec2(1400, -60))
  expect sky.b > 180 and sky.b > sky.r + 40
  earth = color_at(tab, whole, vec2(1400, 635))
  expect earth.r > earth.b and earth.r < 100

  sun = color_at(tab, whole, vec2(360, -112))
  expect sun.r > 240 and sun.b < 140

  rose = color_at(tab, whole, Room.rose_bedroom.on_floor(200, -1.25))
  blue = color_at(tab, whole, Room.blue_bedroom.on_floor(200, -1.25))
  expect rose.r > rose.b + 20 and blue.b > blue.r + 10
}

test "an upright phone shows earth all the way down, however far out it's zoomed" {
  set_time_limit(5m)
  tab = open_house()
  tab.resize(390, 800)
  draw(tab)

  // The whole house is in view, and ends about two thirds of the way down.
  height = tab.bounding_box(canvas).height
  under = List.filled_by(30, k => tab.color_at(canvas, F64(k) * 13, height * (0.7 + F64(k) * 0.01)))
  expect under.all(color => 45 < color.r < 100 and color.r > color.b + 12)
}

test "aprons take the colors of the trades that work in each room, and the reserve sleeps" {
  set_time_limit(5m)
  tab = open_house()
  wait(50s)
  draw(tab)
  whole = whole_house(tab)
  (kitchen, cinders) =
    (colors_on_floor(tab, whole, :kitchen), colors_on_floor(tab, whole, :cinder_room))
  expect kitchen.count(is_red) > kitchen.count(is_green) + 2
  expect cinders.count(is_green) > cinders.count(is_red) + 5

  // In the scullery, only the plates that the mice carry are white.
  expect colors_on_floor(tab, whole, :scullery).count(is_white) > 0

  garret = colors_on_floor(tab, whole, :long_garret)
  expect garret.count(color => color.r > 120 and color.b > 100) > 30
  expect garret.count(is_red) + garret.count(is_green) < 3

  tab.click("Cooks")
  draw(tab)
  expect colors_on_floor(tab, whole, :kitchen).count(is_red) > 2
  expect colors_on_floor(tab, whole, :cinder_room).count(is_green) == 0
}

test "each trade has the same color on its plaque as on the aprons in its workroom" {
  set_time_limit(20m)
  tab = open_house()
  wait(40s)
  tab.click("Pause")
  whole = whole_house(tab)
  for trade in Trade.all {
    expect trade_of_style(tab.attribute(css(".plaque.{trade.name}"), "style") else "") == trade

    // With the other mice faded, only this trade's aprons are both bright and colorful.
    tab.click(trade.workers)
    draw(tab)
    hues = colors_on_floor(tab, whole, haunts.workroom_of(trade))
      .filter(color => max(color.r, max(color.g, color.b)) > 170)
      .filter_map(color => trade_by_hue(F32(color.r), F32(color.g), F32(color.b)))
    expect hues.count(hue => hue == trade) * 2 > hues.size
  }
}

test "fires burn, tables are laid, beds are made and the stores are stocked" {
  set_time_limit(5m)
  tab = open_house()
  draw(tab)
  expect colors_above(tab, :library, :hearth, 12, 22).count(is_flame) > 40
  expect colors_above(tab, :tea_room, :dining_table, 11, 20).count(is_pale) > 15
  expect colors_above(tab, :banquet_hall, :banquet_table, 13, 23).count(is_pale) < 3
  expect colors_above(tab, :banquet_hall, :banquet_table, 27, 31).count(is_greenish) == 0

  // Every fourth sheet is blue, and nothing else is at that height.
  sheets = [Room.rose_bedroom, :nursery, :fern_bedroom].flat_map(
    room => colors_above(tab, room, :bed, 8, 20)
  )
  expect sheets.count(color => color.b > 170 and color.b > color.r + 20) > 10

  // The dolls' heads are seen against the library's dark bookcases.
  expect colors_above(tab, :library, :dining_table, 31, 34).count(color => color.r > 150) > 70

  whole = whole_house(tab)
  shelf = colors_in(tab, whole, Room.pantry.on_floor(30, -0.55), Room.pantry.on_floor(200, -0.35))
  heap = colors_in(
    tab,
    whole,
    Room.coal_cellar.on_floor(150, -0.4),
    Room.coal_cellar.on_floor(190, -0.25),
  )
  linen =
    colors_in(tab, whole, Room.linen_room.on_floor(30, -0.25), Room.linen_room.on_floor(260, -0.1))
  expect linen.count(color => color.b > 140) > 120
  expect shelf.count(color => color.b > 140) > 120 and heap.count(color => color.r < 90) > 200
}

test "a quiet bell hangs still, and a neglected one swings" {
  set_time_limit(5m)
  tab = open_house()
  whole = whole_house(tab)
  (quiet, ringing) = (Room.kitchen.on_floor(155, -1.26), Room.rose_bedroom.on_floor(170.5, -1.26))
  var quiet_looks = Set<List<Bool>>(), ringing_looks = Set<List<Bool>>()
  for _ in 0..3 {
    draw(tab)
    quiet_looks.add(
      List.filled_by(9, k => is_green(color_at(tab, whole, quiet + vec2(F32(k) - 4, 0))))
    )
    ringing_looks.add(
      List.filled_by(9, k => is_green(color_at(tab, whole, ringing + vec2(F32(k) - 4, 0))))
    )
  }

  expect quiet_looks.size == 1 and quiet_looks.all(look => look[4]) and ringing_looks.size > 1
}

test "by nightfall the carpets have worn along the busy lanes, and the fires light the rooms" {
  set_time_limit(8m)
  tab = open_house()
  whole = whole_house(tab)
  draw(tab)
  before = colors_on_floor(tab, whole, :laundry).count(is_threadbare)

  wait(90s)
  draw(tab)
  expect colors_on_floor(tab, whole, :laundry).count(is_threadbare) > before + 30
  corner =
    colors_in(tab, whole, Room.guest_room.on_floor(12, 0.4), Room.guest_room.on_floor(22, 0.8))
  expect corner.count(is_threadbare) == 0

  // The wear is drawn just where a twin of this house has had the most feet.
  var twin = World(1)
  twin.run_for(133)
  floors = twin.layout.sites.filter(site => site.room.storey >= 4 and site.at == site.foothold)
  trodden = floors.filter(site => carpets.steps_at(twin.carpets.steps, site.at) > 110)
  bare = trodden.count(site => is_threadbare(color_at(tab, whole, site.at)))
  expect trodden.size > 30 and bare * 2 > trodden.size

  // Nobody has made any work since the house opened, so the dolls do.
  expect tab.is_enabled("Throw a banquet")
  wait(10s)
  expect tab.is_visible("The dolls have decided to throw a banquet.")
  expect tab.is_disabled("0 of 708 dishes served")

  wait(30s)
  draw(tab)
  expect color_at(tab, whole, vec2(1400, 100)).g < 50
  by_fire = color_at(tab, whole, Room.rose_bedroom.on_floor(78, -0.2))
  far_end = color_at(tab, whole, Room.rose_bedroom.on_floor(272, -0.2))
  expect by_fire.r > far_end.r + 30 and by_fire.r > by_fire.b + 20
}

test "the picture and the rooms' names zoom and pan together" {
  set_time_limit(5m)
  tab = open_house()
  tab.click("Zoom in")
  tab.point_at(canvas, 500, 300)
  tab.pointer_down()
  tab.point_at(canvas, 800, 300)
  tab.pointer_up()
  draw(tab)

  var through = whole_house(tab)
  through.follow(Motion { x: F64(through.window.x / 2), y: F64(through.window.y / 2), scale: 2 })
  through.follow(Motion { x: 800, y: 300, dx: 300 })
  name = tab.bounding_box(css("text", text: "Nursery"))
  joist = Room.nursery.on_floor(Room.nursery.width() / 2, 1.12)
  expect (through.to_window(joist).x - F32(name.x + name.width / 2)).abs() < 3
  expect (through.to_window(joist).y - F32(name.y + name.height / 2)).abs() < 3
  expect color_at(tab, through, joist).b > 180
}
