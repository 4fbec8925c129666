import ./plan { Room }
import ../rules/trades { Trade }

fn sooty_rooms(house: World) -> List<Room> {
  Room.all.filter(room => house.count_in(house.layout.find(room, :floor), :used) > 0)
}

test "the dolls make their own emergencies, but only after a long quiet" {
  var dolls = Whims(), house = World(1)
  house.run_for(60)
  expect dolls.wait_for(139, edit house) is none
  expect dolls.pass_on(:vacation(:beds), edit house)
  expect dolls.wait_for(139, edit house) is none and house.banquet.dishes_left == 0
  expect dolls.wait_for(1, edit house) == "The dolls have decided to throw a banquet."
  expect house.banquet.dishes_left == 708

  expect dolls.wait_for(139, edit house) is none
  expect dolls.wait_for(1, edit house) == "A pigeon has fallen down the west chimney."
  expect sooty_rooms(house) == [Room.rose_bedroom, :guest_room, :tea_room]

  expect dolls.wait_for(140, edit house) == "The best cooks have gone to the seaside."
  expect house.vacations.trips.map(trip => trip.trade) == [Trade.beds, :cooking]
}

// This house has no cooks to send, and its banquet never ends.
test "a whim that comes to nothing is passed over for the next" {
  var dolls = Whims(), house = World(1)
  dolls.pass_on(:banquet, edit house)
  expect dolls.wait_for(140, edit house) is none
  expect dolls.wait_for(0.1, edit house) == "A pigeon has fallen down the west chimney."

  expect dolls.wait_for(140, edit house) is none and dolls.wait_for(0.1, edit house) is none
  expect dolls.wait_for(0.1, edit house) == "A pigeon has fallen down the east chimney."
  expect sooty_rooms(house).filter(room => room.left > 0)
    == [Room.fern_bedroom, :best_bedroom, :dining_room, :front_parlor]
}

expect chimney_fall(Layout(), is_west: true).orders.size == 6
