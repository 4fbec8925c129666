// The cloth, tried on the house that every visit has.
import ../rules/trades { Trade }
import ./census { take_census }
import ./chronicle { Event }
import ./daybook { LongestWait, read_daybook }
import ./helpers { events, in_library, middle_of, run, settled }
import ./plan { Room }
import ./portrait { portrait_of }
import ./world { World }

fn spill_in(edit world: World, room: Room) { expect world.obey(:soot(middle_of(room))) }

// The spots of the chores that are waiting in a room.
fn waiting_in(world: World, room: Room) -> List<Int> {
  List
    .filled_by(world.household.spots.size, at => at)
    .filter(at => world.household.spots[at].is_neglected() and world.layout.sites[at].room == room)
}

fn all_ring_at(world: World, room: Room, loudness: Int) -> Bool {
  chores = waiting_in(world, room)
  not chores.is_empty() and chores.all(at => world.household.spots[at].loudness == loudness)
}

test "soot rings half as hard in the muffled garret as in the other" {
  var world = settled()
  world.muffle(:west_garret)
  for room in [Room.west_garret, :east_garret] { spill_in(edit world, room) }
  run(edit world, 1)
  expect all_ring_at(world, :west_garret, 600) and all_ring_at(world, :east_garret, 1200)
  run(edit world, 1)
  expect all_ring_at(world, :west_garret, 1200) and all_ring_at(world, :east_garret, 2400)
}

test "the cloth halves a bell, and leaves the daybook's wait as it is" {
  (is_muffled, loudness) = each((false, 2400), (true, 1200))
  var world = World(1)
  if is_muffled { world.muffle(:west_garret) }
  spill_in(edit world, :west_garret)
  run(edit world, 2)
  expect world.bells.loudness(:west_garret, :sweeping) == loudness
  expect read_daybook(world).trades[Int(Trade.sweeping)].longest
    == LongestWait { ticks: 19, room: :west_garret }
}

test "a muffled garret is swept later, and each patch's wait runs from its first ring" {
  (is_muffled, least, most) = each((false, 0, 40), (true, 40, 80))
  var world = settled(), ticks = 0
  if is_muffled { world.muffle(:west_garret) }
  spill_in(edit world, :west_garret)
  patches = waiting_in(world, :west_garret)
  var waits = List<Int>()
  while waits.size < patches.size {
    world.run_for(0.1)
    while waits.size < patches.size - waiting_in(world, :west_garret).size { waits.push(ticks) }
    ticks += 1
  }

  expect least < ticks <= most
  takings = world.waits.recent.filter(taking => patches.has(taking.spot))
  expect takings.map(taking => taking.taken - taking.first_rang) == waits
}

// How hard the next chore in a room rings, of those that begin from now and wait two seconds.
fn after_two_seconds(edit world: World, room: Room) -> Int {
  start = world.ticks
  loop {
    world.run_for(0.1)
    first_rang = world.ticks - 19
    found = waiting_in(world, room).first_where(at => world.waits.first_rang[at] == first_rang)
    if found is some(at) and first_rang > start { return world.household.spots[at].loudness }
  }
}

test "an everyday chore is muffled too, and one in the next room isn't" {
  var world = settled()
  while not waiting_in(world, :nursery).is_empty() { world.run_for(0.1) }
  world.muffle(:nursery)
  expect after_two_seconds(edit world, :nursery) == 450
  expect after_two_seconds(edit world, :blue_bedroom) == 900
}

test "choosing another room moves the cloth, and choosing none takes it off" {
  var world = settled()
  world.muffle(:west_garret)
  world.muffle(:east_garret)
  for room in [Room.west_garret, :east_garret] { spill_in(edit world, room) }
  run(edit world, 1)
  expect all_ring_at(world, :west_garret, 1200) and all_ring_at(world, :east_garret, 600)

  while world.chronicle.is_going_on(:soot) { run(edit world, 1) }
  world.muffle(none)
  spill_in(edit world, :east_garret)
  run(edit world, 1)
  expect all_ring_at(world, :east_garret, 1200)
}

test "the card of a mouse that takes a muffled patch has the muffled ringing, less the toll" {
  var world = settled()
  world.muffle(:west_garret)
  spill_in(edit world, :west_garret)
  patches = waiting_in(world, :west_garret)
  var answered = 0
  while answered < patches.size {
    world.run_for(0.1)
    for taking in world.waits.recent {
      if taking.taken < world.ticks or not patches.has(taking.spot) { continue }
      place = plan.place_of(world.mice[taking.mouse].walker.at)
      job = portrait_of(world, taking.mouse).job else panic("it has no job")
      expect job.heard == (world.ticks - 2400) * 60 - (place.x - 145).abs() - place.storey * 260
      expect job.tolerated < job.heard
      answered += 1
    }
  }
}

test "the census, which the sound goes by, and a card's gauges have the muffled ringing" {
  // In its first second, a house has no everyday chore as loud as muffled soot.
  var world = World(1)
  world.muffle(:west_garret)
  spill_in(edit world, :west_garret)
  run(edit world, 1)
  expect take_census(world).trades[Int(Trade.sweeping)].loudness == 600

  sleeper = world.mice.find_where(body => (body.walker.at.x - 145).abs() < 50) else panic("none")
  toll = (plan.place_of(world.mice[sleeper].walker.at).x - 145).abs()
  expect portrait_of(world, sleeper).ears[Int(Trade.sweeping)].heard == 600 - toll
}

test "each change leaves one mark, and a cloth that's off again before a tick changes nothing" {
  room = each(Room.long_garret, Room.nursery)
  untouched = settled()
  var world = copy untouched, twin = copy untouched
  world.muffle(none)
  for _ in 0..2 { world.muffle(room) }
  expect world.mice == twin.mice
  expect read_daybook(world).marks.map(mark => (mark.tick, mark.event))
    == [(2400, Event.muffle(room))]

  world.muffle(none)
  expect events(world) == [Event.muffle(room), :muffle(none)]
  run(edit world, 60)
  run(edit twin, 60)
  expect world.mice == twin.mice and world.household == twin.household
}

test "an emergency's entry says nothing of the cloth" {
  var world = World(1)
  world.obey(:banquet)
  before = copy world.chronicle.emergencies
  world.muffle(:banquet_hall)
  expect world.chronicle.emergencies == before
}

// Without practice, many mice can bear more than half of the limit, and the keenest are all busy.
test "a muffled room is still served when it's been waiting a long time" {
  var world = settled()
  world.set_practice(false)
  world.set_staff(900)
  world.muffle(:fern_bedroom)
  run(edit world, 240)
  takings =
    world.waits.recent.filter(taking => world.layout.sites[taking.spot].room == :fern_bedroom)
  expect takings.count(taking => taking.taken - taking.first_rang > 312) > 10
}

// The figures were taken from the program as it was before it had a cloth.
test "a house that's never muffled runs just as it did" {
  var world = settled()
  world.obey(:banquet)
  world.obey(:soot(in_library))
  world.set_staff(600)
  run(edit world, 60)
  (spots, servants) = (world.household.spots, world.household.servants)
  expect spots.sum(spot => spot.loudness) == 6_436_060
  expect spots.count(spot => spot.loudness == 14_000) == 122
  expect servants.sum(servant => servant.tolerances.sum(kind => kind.level)) == 113_954_783
  expect world.waits.recent.sum(taking => taking.spot * taking.mouse + taking.first_rang)
    == 3_844_012_759
}
