// The cloth, tried on the house that every visit has.
import ../rules/trades { Trade }
import ./census { take_census }
import ./chronicle { Event }
import ./daybook { LongestWait, read_daybook }
import ./managing { run, settled }
import ./plan { Room }
import ./portrait { portrait_of }
import ./world { World }

fn spill_in(edit house: World, room: Room) {
  expect house.obey(:soot(room.on_floor(room.width() / 2, 0)))
}

// The spots of the chores that are waiting in a room.
fn waiting_in(house: World, room: Room) -> List<Int> {
  List
    .filled_by(house.household.spots.size, at => at)
    .filter(at => house.household.spots[at].is_neglected() and house.layout.sites[at].room == room)
}

fn all_ring_at(house: World, room: Room, loudness: Int) -> Bool {
  chores = waiting_in(house, room)
  not chores.is_empty() and chores.all(at => house.household.spots[at].loudness == loudness)
}

test "soot rings half as hard in the muffled garret as in the other" {
  var house = settled()
  house.muffle(:west_garret)
  for room in [Room.west_garret, :east_garret] { spill_in(edit house, room) }
  run(edit house, 1)
  expect all_ring_at(house, :west_garret, 600) and all_ring_at(house, :east_garret, 1200)
  run(edit house, 1)
  expect all_ring_at(house, :west_garret, 1200) and all_ring_at(house, :east_garret, 2400)
}

test "the cloth halves a bell, and leaves the daybook's wait as it is" {
  (is_muffled, loudness) = each((false, 2400), (true, 1200))
  var house = World(1)
  if is_muffled { house.muffle(:west_garret) }
  spill_in(edit house, :west_garret)
  run(edit house, 2)
  expect house.bells.loudness(:west_garret, :sweeping) == loudness
  expect read_daybook(house).trades[Int(Trade.sweeping)].longest
    == LongestWait { ticks: 19, room: :west_garret }
}

test "a muffled garret is swept later, and each patch's wait runs from its first ring" {
  (is_muffled, least, most) = each((false, 0, 40), (true, 40, 80))
  var house = settled(), ticks = 0
  if is_muffled { house.muffle(:west_garret) }
  spill_in(edit house, :west_garret)
  patches = waiting_in(house, :west_garret)
  var waits = List<Int>()
  while waits.size < patches.size {
    house.run_for(0.1)
    while waits.size < patches.size - waiting_in(house, :west_garret).size { waits.push(ticks) }
    ticks += 1
  }

  expect least < ticks <= most
  takings = house.waits.recent.filter(taking => patches.has(taking.spot))
  expect takings.map(taking => taking.taken - taking.first_rang) == waits
}

// How hard the next chore in a room rings, of those that begin from now and wait two seconds.
fn after_two_seconds(edit house: World, room: Room) -> Int {
  start = house.ticks
  loop {
    house.run_for(0.1)
    first_rang = house.ticks - 19
    found = waiting_in(house, room).first_where(at => house.waits.first_rang[at] == first_rang)
    if found is some(at) and first_rang > start { return house.household.spots[at].loudness }
  }
}

test "an everyday chore is muffled too, and one in the next room isn't" {
  var house = settled()
  while not waiting_in(house, :nursery).is_empty() { house.run_for(0.1) }
  house.muffle(:nursery)
  expect after_two_seconds(edit house, :nursery) == 450
  expect after_two_seconds(edit house, :blue_bedroom) == 900
}

test "choosing another room moves the cloth, and choosing none takes it off" {
  var house = settled()
  house.muffle(:west_garret)
  house.muffle(:east_garret)
  for room in [Room.west_garret, :east_garret] { spill_in(edit house, room) }
  run(edit house, 1)
  expect all_ring_at(house, :west_garret, 1200) and all_ring_at(house, :east_garret, 600)

  while house.chronicle.is_going_on(:soot) { run(edit house, 1) }
  house.muffle(none)
  spill_in(edit house, :east_garret)
  run(edit house, 1)
  expect all_ring_at(house, :east_garret, 1200)
}

test "the card of a mouse that takes a muffled patch has the muffled ringing, less the toll" {
  var house = settled()
  house.muffle(:west_garret)
  spill_in(edit house, :west_garret)
  patches = waiting_in(house, :west_garret)
  var answered = 0
  while answered < patches.size {
    house.run_for(0.1)
    for taking in house.waits.recent {
      if taking.taken < house.ticks or not patches.has(taking.spot) { continue }
      place = plan.place_of(house.mice[taking.mouse].walker.at)
      job = portrait_of(house, taking.mouse).job else panic("it has no job")
      expect job.heard == (house.ticks - 2400) * 60 - (place.x - 145).abs() - place.storey * 260
      expect job.tolerated < job.heard
      answered += 1
    }
  }
}

test "the census, which the sound goes by, and a card's gauges have the muffled ringing" {
  // In its first second, a house has no everyday chore as loud as muffled soot.
  var house = World(1)
  house.muffle(:west_garret)
  spill_in(edit house, :west_garret)
  run(edit house, 1)
  expect take_census(house).trades[Int(Trade.sweeping)].loudness == 600

  sleeper = house.mice.find_where(body => (body.walker.at.x - 145).abs() < 50) else panic("none")
  toll = (plan.place_of(house.mice[sleeper].walker.at).x - 145).abs()
  expect portrait_of(house, sleeper).ears[Int(Trade.sweeping)].heard == 600 - toll
}

test "each change leaves one mark, and a cloth that's off again before a tick changes nothing" {
  room = each(Room.long_garret, Room.nursery)
  untouched = settled()
  var house = copy untouched, twin = copy untouched
  house.muffle(none)
  for _ in 0..2 { house.muffle(room) }
  expect house.mice == twin.mice
  expect read_daybook(house).marks.map(mark => (mark.tick, mark.event))
    == [(2400, Event.muffle(room))]

  house.muffle(none)
  expect house.chronicle.marks.map(mark => mark.event) == [Event.muffle(room), :muffle(none)]
  run(edit house, 60)
  run(edit twin, 60)
  expect house.mice == twin.mice and house.household == twin.household
}

test "an emergency's entry says nothing of the cloth" {
  var house = World(1)
  house.obey(:banquet)
  before = copy house.chronicle.emergencies
  house.muffle(:banquet_hall)
  expect house.chronicle.emergencies == before
}

// Without practice, many mice can bear more than half of the limit, and the keenest are all busy.
test "a muffled room is still served when it's been waiting a long time" {
  var house = settled()
  house.set_practice(false)
  house.set_staff(900)
  house.muffle(:fern_bedroom)
  run(edit house, 240)
  takings =
    house.waits.recent.filter(taking => house.layout.sites[taking.spot].room == :fern_bedroom)
  expect takings.count(taking => taking.taken - taking.first_rang > 312) > 10
}

// The figures were taken from the program as it was before it had a cloth.
test "a house that's never muffled runs just as it did" {
  var house = settled()
  house.obey(:banquet)
  house.obey(:soot(Room.library.on_floor(100, 0)))
  house.set_staff(600)
  run(edit house, 60)
  (spots, servants) = (house.household.spots, house.household.servants)
  expect spots.sum(spot => spot.loudness) == 6_436_060
  expect spots.count(spot => spot.loudness == 14_000) == 122
  expect servants.sum(servant => servant.tolerances.sum(kind => kind.level)) == 113_954_783
  expect house.waits.recent.sum(taking => taking.spot * taking.mouse + taking.first_rang)
    == 3_844_012_759
}
