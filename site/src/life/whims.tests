import ../rules/trades { Trade }
import ./helpers { sooty_rooms }
import ./plan { Room }

test "the dolls make their own emergencies, but only after a long quiet" {
  var whims = Whims(), world = World(1)
  world.run_for(60)
  expect whims.wait_for(139, edit world) is none
  expect whims.pass_on(:vacation(:beds), edit world)
  expect whims.wait_for(139, edit world) is none and world.banquet.dishes_left == 0
  expect whims.wait_for(1, edit world) == "The dolls have decided to throw a banquet."
  expect world.banquet.dishes_left == 708

  expect whims.wait_for(139, edit world) is none
  expect whims.wait_for(1, edit world) == "A pigeon has fallen down the west chimney."
  expect sooty_rooms(world) == [Room.rose_bedroom, :guest_room, :tea_room]

  expect whims.wait_for(140, edit world) == "The best cooks have gone to the seaside."
  expect world.vacations.trips.map(trip => trip.trade) == [Trade.beds, :cooking]
}

// This house has no cooks to send, and its banquet never ends.
test "a whim that comes to nothing is passed over for the next" {
  var whims = Whims(), world = World(1)
  whims.pass_on(:banquet, edit world)
  expect whims.wait_for(140, edit world) is none
  expect whims.wait_for(0.1, edit world) == "A pigeon has fallen down the west chimney."

  expect whims.wait_for(140, edit world) is none and whims.wait_for(0.1, edit world) is none
  expect whims.wait_for(0.1, edit world) == "A pigeon has fallen down the east chimney."
  expect sooty_rooms(world).filter(room => room.left > 0)
    == [Room.fern_bedroom, :best_bedroom, :dining_room, :front_parlor]
}

expect chimney_fall(Layout(), is_west: true).orders.size == 6
