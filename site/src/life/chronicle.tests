import shading { vec2 }
import ./census { take_census }
import ./helpers { events, in_library, middle_of, run, settled, sooty_rooms }
import ./plan { Room }
import ./whims { Whims }
import ./world { Order, World }

// Runs for a tick, and adds the mice that took one of these chores with no tolerance as low as a
// specialist's.
fn watch_novices(edit world: World, edit novices: Set<Size>, is_counted: fn(Size) -> Bool) {
  before = world.household.servants.map(servant => servant.job)
  world.run_for(0.1)
  for k, servant in world.household.servants {
    job = servant.job else continue
    is_new = job != before[k] and job.stage is :fetching | :collecting
    if is_new and is_counted(job.spot) and servant.tolerances.all(each => each.level > 3200) {
      novices.add(k)
    }
  }
}

// Throws a banquet, and checks its entry on every tick until its last dish is eaten.
fn banquet_entry(edit world: World) -> Emergency {
  (began, hall) = (world.ticks, copy world.banquet.table)
  var novices = Set<Size>()

  // The plates that an earlier banquet left aren't this one's chores.
  var leftovers = Set.of(List.filled_by(hall.end - hall.first, k => hall.first + k))
  world.obey(:banquet)
  while world.banquet.dishes_left > 0 {
    expect world.chronicle.emergencies[0].ended is none and world.ticks < began + 20_000
    leftovers.retain(at => world.household.spots[at].state == :used)
    watch_novices(
      edit world,
      edit novices,
      at => hall.first <= at < hall.end and not leftovers.has(at),
    )
    expect world.chronicle.emergencies[0].novices == novices
    expect world.chronicle.emergencies[0].length(world.ticks) == world.ticks - began
    if world.banquet.dishes_left > 0 and world.ticks % 100 == 0 { expect not world.obey(:banquet) }
  }

  expect world.chronicle.emergencies[0].ended == world.ticks
  world.chronicle.emergencies[0]
}

test "a banquet has one entry, which lasts until its last dish is eaten, and longer with less staff" {
  set_time_limit(5m)
  var world = settled(), smaller = settled()
  first = banquet_entry(edit world)
  expect 1200 <= first.length(0) <= 1800 and first.staff == 2400 and first.was_practice_on
  expect first.novices.size > 100 and not first.has_staff_changed and not first.has_practice_changed
  expect world.chronicle.marks == [Mark { tick: 2400, event: :emergency(:banquet) }]

  // The next is thrown at once, with dirty plates on the table, and leaves the first as it was.
  next = banquet_entry(edit world)
  expect world.chronicle.emergencies == [next, first]

  smaller.set_staff(600)
  run(edit smaller, 180)
  slower = banquet_entry(edit smaller)
  expect slower.staff == 600 and not slower.has_staff_changed and slower.length(0) > first.length(0)
}

test "spills join one emergency, which ends when the last patch is picked up" {
  var world = settled(), novices = Set<Size>()
  world.obey(:soot(vec2(1400, 0)))
  expect world.chronicle == Chronicle()

  world.obey(:soot(in_library))
  while not sooty_rooms(world).is_empty() {
    if world.ticks == 2420 { expect world.obey(:soot(Room.nursery.on_floor(100, 0))) }
    if world.ticks == 2450 { world.set_practice(false) }
    expect world.chronicle.emergencies.map(entry => entry.ended) == [none]
    spots = copy world.household.spots
    watch_novices(edit world, edit novices, at => spots[at].good == :soot)
  }

  // It was picked up during the last tick, and before that was counted.
  first = Emergency {
    cause: :soot,
    began: 2400,
    staff: 2400,
    was_practice_on: true,
    ended: world.ticks - 1,
    has_practice_changed: true,
    novices,
  }

  expect world.chronicle.emergencies == [first] and novices.size > 0
  expect events(world) == [Event.emergency(:soot), :practice(false)]

  world.obey(:soot(in_library))
  world.set_staff(2100)
  world.set_staff(2400)
  second = Emergency { cause: :soot, began: world.ticks, staff: 2400, was_practice_on: false }
  expect world.chronicle.emergencies == [Emergency { ..second, has_staff_changed: true }, first]
}

test "a spill in the very frame that the house is clean starts a new entry, and ten are kept" {
  var world = settled(), starts = List<Int>()
  for _ in 0..12 {
    starts.insert(0, world.ticks)
    world.obey(:soot(in_library))
    while not sooty_rooms(world).is_empty() { world.run_for(0.03) }
  }

  expect world.chronicle.emergencies.map(entry => entry.began) == starts[..10]
  expect world.chronicle.emergencies.all(entry => entry.ended is not none)
}

test "the dolls' doings are noted too, but nothing that changes nothing, and marks last six minutes" {
  var world = settled(), whims = Whims()
  world.set_staff(2400)
  world.set_practice(true)
  for _ in 0..3 { expect whims.wait_for(140, edit world) is not none }
  world.obey(:vacation(:cooking))
  expect events(world) == [Event.emergency(:banquet), :emergency(:soot), :vacation(:cooking)]
  expect world.chronicle.emergencies.map(entry => entry.cause) == [Cause.soot, :banquet]

  run(edit world, 360)
  expect events(world).size == 3
  world.run_for(0.1)
  expect events(world).is_empty() and world.chronicle.emergencies.size == 2
}

test "an order that comes to nothing leaves no trace in the house" {
  var world = settled()
  for order in [Order.banquet, :vacation(:cooking)] { expect world.obey(order) }
  var twin = copy world
  (sky, west_stairs) = (vec2(1400, 0), vec2(330, 300))
  for order in [Order.banquet, :vacation(:cooking), :soot(sky), :soot(west_stairs)] {
    expect not world.obey(order)
  }

  run(edit world, 60)
  run(edit twin, 60)
  expect world == twin and world.chronicle.marks.size == 2
}

test "a spill counts only if it finds a bare patch, and forty in one place make one entry" {
  var world = settled(), counted = List<Int>()
  for turn in 1..=40 {
    if world.obey(:soot(middle_of(:library))) { counted.push(turn) }
  }

  expect counted == [1, 2, 3, 6, 8, 9]
  run(edit world, 60)
  expect events(world) == [Event.emergency(:soot)]
  expect world.chronicle.emergencies.map(entry => (entry.began, entry.ended))
    == [(2400, some(2548))]
  expect world.waits.mean(none) == 66 and take_census(world).reserve == 1505
}

test "a spill joins the soot that's still there, even once its entry has dropped off the list" {
  set_time_limit(5m)
  var world = settled(), banquets = 0
  while banquets < 10 {
    world.obey(:soot(middle_of(:west_garret)))
    if world.obey(:banquet) { banquets += 1 }
    world.run_for(0.1)
  }

  expect world.obey(:soot(in_library)) and not events(world).has(:emergency(:soot))
  expect world.chronicle.emergencies.map(entry => entry.cause) == List.filled(10, Cause.banquet)
}
