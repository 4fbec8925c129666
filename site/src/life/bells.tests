import ../rules/tolerance { Tolerance }

// A house whose one mouse minds the coal bells far more than the others.
fn house_with_stoker(layout: Layout) -> Household {
  var house = layout.empty_household(), tolerances = [Tolerance(5000); trade_count]
  tolerances[Int(Trade.stoking)] = Tolerance(500)
  house.hire(tolerances)
  house
}

fn ring_for(edit house: Household, ticks: Size) {
  for _ in 0..ticks { house.ring() }
}

test "a bell rings as hard as its oldest chore, and then as hard as the next" {
  rooms = Layout()
  var house = house_with_stoker(rooms), bells = Bells()
  grate = rooms.find(:library, :hearth).first
  house.ask_for(grate)
  ring_for(edit house, 20)
  house.ask_for(grate + 1)
  ring_for(edit house, 10)
  bells.gather(house, rooms)
  expect bells.loudness(:library, :stoking) == 1350
  expect bells.all.count(bell => bell.loudness > 0) == 1

  expect bells.call(edit house, 0, Room.library.bell())
  expect house.servants[0].has_claimed(grate) and bells.loudness(:library, :stoking) == 450
}

test "a mouse answers the bell that bothers it most, which needn't be the loudest" {
  rooms = Layout()
  var house = house_with_stoker(rooms), bells = Bells()
  near_grate = rooms.find(:nursery, :hearth).first
  house.ask_for(rooms.find(:nursery, :bed).first)
  ring_for(edit house, 70)
  house.ask_for(rooms.find(:front_parlor, :hearth).first)
  house.ask_for(near_grate)
  ring_for(edit house, 60)
  bells.gather(house, rooms)
  expect bells.loudness(:nursery, :beds) == 5850
  expect bells.call(edit house, 0, Room.nursery.bell())
    and house.servants[0].has_claimed(near_grate)
}
