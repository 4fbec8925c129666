import ../life/helpers { middle_of, run }
import ../looking { trade_by_hue }

test "every chore in the house has a bell that's drawn" {
  layout = Layout()
  expect trades_in(layout, :nursery) == [Trade.beds, :laundry, :stoking, :sweeping]
  expect trades_in(layout, :library) == [Trade.cooking, :dishes, :stoking, :sweeping]
  expect trades_in(layout, :kitchen) == [Trade.sweeping]
}

test "a bell is drawn ringing only if it has chores waiting" {
  var world = World(1)
  expect sprites(world).all(bell => bell.clamor == 0)

  world.run_for(15)
  waiting = world.bells.all.count(bell => not bell.chores.is_empty())
  expect waiting > 30 and sprites(world).count(bell => bell.clamor > 0) == waiting
}

test "each bell has its trade's color, and swings as hard as its room's loudest chore" {
  var world = World(1)
  world.run_for(15)
  hung = sprites(world)
  for bell in hung {
    color = Sprite { ..bell, clamor: 0 }.color_at(bell.hook + vec2(1.2, 10), Look(72, 0.1))
    trade = trade_by_hue(color.r, color.g, color.b) else panic("it has no color")
    room = plan.room_at(bell.hook + vec2(0, 1)) else panic("it's in no room")
    chores = world.household.spots.filter(
      spot => spot.is_neglected() and spot.bell == room.bell() and spot.trade() == trade
    )
    loudest = chores.map(spot => spot.loudness).max() else 0
    expect bell.clamor.is_near(F32(loudest) / uproar, 0.001)
  }

  expect hung.count(bell => bell.clamor > 0) > 30
}

test "a muffled bell swings and ripples by its muffled ringing" {
  var world = World(1)
  world.muffle(:west_garret)
  for room in [Room.west_garret, :east_garret] { world.obey(:soot(middle_of(room))) }
  run(edit world, 2)
  [west, _, east, ..] = sprites(world) else panic("the garrets have no bells")
  expect west.clamor == 1200 / uproar and east.clamor == 2400 / uproar
  expect west.reach() < east.reach() and sprites(world).filter(bell => bell.is_muffled) == [west]
}

test "a banquet's ripples spread in full, but those of a house with little staff leave it in sight" {
  var world = World(1)
  world.run_for(100)
  world.obey(:banquet)
  for _ in 0..30 {
    world.run_for(1)
    expect sprites(world).all(bell => bell.spread == 1)
  }

  world.set_staff(300)
  world.run_for(60)
  hung = sprites(world)
  expect hung.count(bell => bell.clamor == 1.25) > 30 and hung.all(bell => bell.reach() < 45)
}
