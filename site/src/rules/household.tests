import ./helpers { hall, ring_for }
import ./spot { State }

// A house with a spot for each good, and mice that can all bear a ringing of 900.
fn small_household(mouse_count: Size) -> Household {
  var household = Household()
  for good in Good.all { household.add_spot(good, hall) }
  for _ in 0..mouse_count { household.hire([Tolerance(900); trade_count]) }
  household
}

test "a mouse bears ringing up to its tolerance, and takes the chore just past it" {
  var household = small_household(1)
  household.ask_for(0)
  ring_for(edit household, 20)
  expect household.spots[0].loudness == 900
  expect not household.offer(0, 0, hall)

  household.ring()
  expect not household.offer(0, 0, Place { storey: 3, x: 645 })
  expect household.offer(0, 0, Place { storey: 3, x: 644 })
}

test "of several mice that hear a bell at once, one gets the chore, and the bell stops" {
  var household = small_household(3)
  household.ask_for(1)
  ring_for(edit household, 30)
  expect List.filled_by(3, mouse => household.offer(mouse, 1, hall)) == [true, false, false]

  ring_for(edit household, 30)
  expect household.spots[1].loudness == 0
}

test "a plate goes from the store to the table and back" {
  var household = small_household(2)
  household.ask_for(0)
  ring_for(edit household, 30)
  expect household.offer(0, 0, hall) and household.servants[0].works_at(:cooking)
  expect household.advance(0)
    and household.servants[0].carries(:plate)
    and household.in_store(:plate) == 899
  expect household.advance(0)
    and household.spots[0].state == :fresh
    and household.servants[0].is_free()

  household.use_up(0)
  ring_for(edit household, 30)
  expect household.offer(1, 0, hall) and household.servants[1].works_at(:dishes)
  expect household.advance(1)
    and household.spots[0].state == :bare
    and household.in_store(:plate) == 899
  expect household.advance(1) and household.in_store(:plate) == 900
}

test "a mouse on vacation finishes its job, and takes no other" {
  var household = small_household(1)
  household.ask_for(2)
  household.drop_soot(3)
  ring_for(edit household, 30)
  expect household.offer(0, 2, hall)

  household.set_vacation(0, true)
  expect household.advance(0) and household.advance(0)
  expect not household.offer(0, 3, hall)

  household.set_vacation(0, false)
  expect household.offer(0, 3, hall) and household.servants[0].works_at(:sweeping)
}

test "a mouse that's let go finishes its job, and takes no other until it's recalled" {
  var household = small_household(1)
  household.ask_for(2)
  household.drop_soot(3)
  ring_for(edit household, 30)
  expect household.offer(0, 2, hall)

  household.set_staff(0)
  expect household.advance(0) and household.advance(0) and household.spots[2].state == :fresh
  expect not household.offer(0, 3, hall)

  household.set_staff(1)
  expect household.offer(0, 3, hall)
}

test "the dullest go first, by their lowest tolerance, and the last to go is the first recalled" {
  var household = Household()
  household.add_spot(:plate, hall)

  // The first is the dullest on average, and the second and the last are tied.
  for (lowest, others) in [(700, 9999), (1000, 1000), (800, 900), (1100, 1200), (1000, 5000)] {
    var tolerances = [Tolerance(others); trade_count]
    tolerances[household.servants.size] = Tolerance(lowest)
    household.hire(tolerances)
  }

  household.set_staff(2)
  expect household.departures == [3, 1, 4]

  // Practice makes the third the keenest, so it's the one that's kept.
  household.ask_for(0)
  ring_for(edit household, 30)
  expect household.offer(2, 0, hall)
  for _ in 0..30 { household.learn() }
  household.set_staff(1)
  expect household.departures == [3, 1, 4, 0]

  household.set_staff(3)
  expect household.departures == [3, 1]
  expect household.servants.map(servant => servant.is_let_go) == [false, true, false, true, false]
}

test "with practice off, a mouse at work loses what it has learned" {
  var household = small_household(1)
  household.ask_for(0)
  ring_for(edit household, 30)
  expect household.offer(0, 0, hall)
  for _ in 0..10 { household.learn() }
  expect household.servants[0].tolerance(:cooking) == 790

  household.set_practice(false)
  for _ in 0..10 { household.learn() }
  expect household.servants[0].tolerance(:cooking) == 870

  household.set_practice(true)
  household.learn()
  expect household.servants[0].tolerance(:cooking) == 859
}

// Its chores are an everyday one and an urgent one in the hall, and then the same next door.
fn two_room_household() -> Household {
  var household = Household()
  for bell in [hall, Place { ..hall, x: 900 }] {
    for is_urgent in [false, true] {
      household.add_spot(:plate, bell, is_urgent: is_urgent)
      household.ask_for(household.spots.size - 1)
    }
  }

  household
}

fn ringing_in(household: Household) -> List<Int> { household.spots.map(spot => Int(spot.loudness)) }

test "a cloth halves its own room's chores, which ring in full again once it's moved" {
  var household = two_room_household()
  household.muffle(hall)
  household.ring()
  expect ringing_in(household) == [22, 60, 45, 120]
  ring_for(edit household, 19)
  expect ringing_in(household) == [450, 1200, 900, 2400]

  household.muffle(Place { ..hall, storey: 2 })
  household.ring()
  expect ringing_in(household) == [945, 2520, 945, 2520]
}

test "a cloth doesn't quiet a chore that's ringing, but holds it until half has caught up" {
  var household = two_room_household()
  ring_for(edit household, 20)
  household.muffle(hall)
  ring_for(edit household, 10)
  expect ringing_in(household) == [910, 2410, 1350, 3600]
  ring_for(edit household, 12)
  expect ringing_in(household) == [945, 2520, 1890, 5040]
}

test "a muffled chore takes twice as long to reach the limit, and then calls the dullest mouse" {
  var household = two_room_household()
  household.hire([Tolerance(10_000); trade_count])
  household.muffle(hall)
  ring_for(edit household, 311)
  expect ringing_in(household) == [6997, 14_000, 13_995, 14_000] and not household.offer(0, 0, hall)
  ring_for(edit household, 312)
  expect ringing_in(household) == [14_000, 14_000, 14_000, 14_000]
  expect household.offer(0, 0, Place { storey: 0, x: 1600 })
}

test "spots are filled only while the store lasts, and soot is a chore at once" {
  var household = small_household(0)
  for _ in 0..Good.soot.supply { household.add_spot(:soot, hall) }
  for at in 0..household.spots.size { household.lay_out(at) }
  expect household.spots[..4].map(spot => spot.state) == [State.fresh, :fresh, :fresh, :used]
  expect household.spots.count(spot => spot.state == :used) == Good.soot.supply
}

test "a mouse waits at an empty store" {
  count = Good.sheet.supply + 1
  var household = small_household(count)
  for _ in 0..count {
    household.add_spot(:sheet, hall)
    household.ask_for(household.spots.size - 1)
  }

  ring_for(edit household, 30)
  for mouse in 0..count { expect household.offer(mouse, mouse + 4, hall) }
  for mouse in 0..count { expect household.advance(mouse) == (mouse < count - 1) }
}
