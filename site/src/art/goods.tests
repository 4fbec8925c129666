import ../life/plan { Room }

test "every plate, sheet and lump is drawn once, unless a mouse is carrying it" {
  var world = World(1), picture = Sketch {}
  world.run_for(70)
  add_all(edit picture, world)

  // A plate on a table takes a second shape, for what's on it.
  laid = world.household.spots.count(spot => spot.holds(:plate))
  carried = Good.all.sum(good => world.household.servants.count(servant => servant.carries(good)))
  expect carried > 200 and picture.shapes.size - laid + carried == 900 + 600 + 800
}

test "each room shows just the plates, sheets and lumps that are in it" {
  var world = World(1), picture = Sketch {}
  world.run_for(70)
  world.obey(:banquet)
  world.run_for(30)
  add_all(edit picture, world)
  for at, spot in world.household.spots {
    if spot.good != :plate { continue }
    is_drawn = picture.shapes.any(shape => shape.center == world.layout.sites[at].at)
    expect is_drawn == spot.holds(:plate)
  }

  for room in Room.all {
    spots = world.household.spots.filter(spot => spot.bell == room.bell())
    laid = spots.count(spot => spot.holds(:plate))
    others = spots.count(spot => spot.holds(:sheet) or spot.holds(:coal))
    stored = match room {
      :pantry => world.household.in_store(:plate)
      :linen_room => world.household.in_store(:sheet)
      :coal_cellar => world.household.in_store(:coal)
      else => 0
    }

    expect picture.shapes.count(shape => plan.room_at(shape.center) == room)
      == laid * 2 + others + stored
  }
}
