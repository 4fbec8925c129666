import ./spot { State }

const hall = Place { storey: 3, x: 600 }

// A house with a spot for each good, and mice that can all bear a ringing of 900.
fn small_house(mouse_count: Size) -> Household {
  var house = Household()
  for good in Good.all { house.add_spot(good, hall) }
  for _ in 0..mouse_count { house.hire([Tolerance(900); trade_count]) }
  house
}

fn ring_for(edit house: Household, ticks: Size) {
  for _ in 0..ticks { house.ring() }
}

test "a mouse bears ringing up to its tolerance, and takes the chore just past it" {
  var house = small_house(1)
  house.ask_for(0)
  ring_for(edit house, 20)
  expect house.spots[0].loudness == 900
  expect not house.offer(0, 0, hall)

  house.ring()
  expect not house.offer(0, 0, Place { storey: 3, x: 645 })
  expect house.offer(0, 0, Place { storey: 3, x: 644 })
}

test "of several mice that hear a bell at once, one gets the chore, and the bell stops" {
  var house = small_house(3)
  house.ask_for(1)
  ring_for(edit house, 30)
  expect List.filled_by(3, mouse => house.offer(mouse, 1, hall)) == [true, false, false]

  ring_for(edit house, 30)
  expect house.spots[1].loudness == 0
}

test "a plate goes from the store to the table and back" {
  var house = small_house(2)
  house.ask_for(0)
  ring_for(edit house, 30)
  expect house.offer(0, 0, hall) and house.servants[0].works_at(:cooking)
  expect house.advance(0) and house.servants[0].carries(:plate) and house.in_store(:plate) == 899
  expect house.advance(0) and house.spots[0].state == :fresh and house.servants[0].is_free()

  house.use_up(0)
  ring_for(edit house, 30)
  expect house.offer(1, 0, hall) and house.servants[1].works_at(:dishes)
  expect house.advance(1) and house.spots[0].state == :bare and house.in_store(:plate) == 899
  expect house.advance(1) and house.in_store(:plate) == 900
}

test "a mouse on vacation finishes its job, and takes no other" {
  var house = small_house(1)
  house.ask_for(2)
  house.drop_soot(3)
  ring_for(edit house, 30)
  expect house.offer(0, 2, hall)

  house.set_vacation(0, true)
  expect house.advance(0) and house.advance(0)
  expect not house.offer(0, 3, hall)

  house.set_vacation(0, false)
  expect house.offer(0, 3, hall) and house.servants[0].works_at(:sweeping)
}

test "a mouse that's let go finishes its job, and takes no other until it's recalled" {
  var house = small_house(1)
  house.ask_for(2)
  house.drop_soot(3)
  ring_for(edit house, 30)
  expect house.offer(0, 2, hall)

  house.set_staff(0)
  expect house.advance(0) and house.advance(0) and house.spots[2].state == :fresh
  expect not house.offer(0, 3, hall)

  house.set_staff(1)
  expect house.offer(0, 3, hall)
}

test "the dullest go first, by their lowest tolerance, and the last to go is the first recalled" {
  var house = Household()
  house.add_spot(:plate, hall)

  // The first is the dullest on average, and the second and the last are tied.
  for (lowest, others) in [(700, 9999), (1000, 1000), (800, 900), (1100, 1200), (1000, 5000)] {
    var tolerances = [Tolerance(others); trade_count]
    tolerances[house.servants.size] = Tolerance(lowest)
    house.hire(tolerances)
  }

  house.set_staff(2)
  expect house.departures == [3, 1, 4]

  // Practice makes the third the keenest, so it's the one that's kept.
  house.ask_for(0)
  ring_for(edit house, 30)
  expect house.offer(2, 0, hall)
  for _ in 0..30 { house.learn() }
  house.set_staff(1)
  expect house.departures == [3, 1, 4, 0]

  house.set_staff(3)
  expect house.departures == [3, 1]
  expect house.servants.map(servant => servant.is_let_go) == [false, true, false, true, false]
}

test "with practice off, a mouse at work loses what it has learned" {
  var house = small_house(1)
  house.ask_for(0)
  ring_for(edit house, 30)
  expect house.offer(0, 0, hall)
  for _ in 0..10 { house.learn() }
  expect house.servants[0].tolerance(:cooking) == 790

  house.set_practice(false)
  for _ in 0..10 { house.learn() }
  expect house.servants[0].tolerance(:cooking) == 870

  house.set_practice(true)
  house.learn()
  expect house.servants[0].tolerance(:cooking) == 859
}

// Its chores are an everyday one and an urgent one in the hall, and then the same next door.
fn house_with_two_rooms() -> Household {
  var house = Household()
  for bell in [hall, Place { ..hall, x: 900 }] {
    for is_urgent in [false, true] {
      house.add_spot(:plate, bell, is_urgent: is_urgent)
      house.ask_for(house.spots.size - 1)
    }
  }

  house
}

fn ringing_in(house: Household) -> List<Int> { house.spots.map(spot => Int(spot.loudness)) }

test "a cloth halves its own room's chores, which ring in full again once it's moved" {
  var house = house_with_two_rooms()
  house.muffle(hall)
  house.ring()
  expect ringing_in(house) == [22, 60, 45, 120]
  ring_for(edit house, 19)
  expect ringing_in(house) == [450, 1200, 900, 2400]

  house.muffle(Place { ..hall, storey: 2 })
  house.ring()
  expect ringing_in(house) == [945, 2520, 945, 2520]
}

test "a cloth doesn't quiet a chore that's ringing, but holds it until half has caught up" {
  var house = house_with_two_rooms()
  ring_for(edit house, 20)
  house.muffle(hall)
  ring_for(edit house, 10)
  expect ringing_in(house) == [910, 2410, 1350, 3600]
  ring_for(edit house, 12)
  expect ringing_in(house) == [945, 2520, 1890, 5040]
}

test "a muffled chore takes twice as long to reach the limit, and then calls the dullest mouse" {
  var house = house_with_two_rooms()
  house.hire([Tolerance(10_000); trade_count])
  house.muffle(hall)
  ring_for(edit house, 311)
  expect ringing_in(house) == [6997, 14_000, 13_995, 14_000] and not house.offer(0, 0, hall)
  ring_for(edit house, 312)
  expect ringing_in(house) == [14_000, 14_000, 14_000, 14_000]
  expect house.offer(0, 0, Place { storey: 0, x: 1600 })
}

test "spots are filled only while the store lasts, and soot is a chore at once" {
  var house = small_house(0)
  for _ in 0..Good.soot.supply { house.add_spot(:soot, hall) }
  for at in 0..house.spots.size { house.lay_out(at) }
  expect house.spots[..4].map(spot => spot.state) == [State.fresh, :fresh, :fresh, :used]
  expect house.spots.count(spot => spot.state == :used) == Good.soot.supply
}

test "a mouse waits at an empty store" {
  count = Good.sheet.supply + 1
  var house = small_house(count)
  for _ in 0..count {
    house.add_spot(:sheet, hall)
    house.ask_for(house.spots.size - 1)
  }

  ring_for(edit house, 30)
  for mouse in 0..count { expect house.offer(mouse, mouse + 4, hall) }
  for mouse in 0..count { expect house.advance(mouse) == (mouse < count - 1) }
}
