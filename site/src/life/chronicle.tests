import shading { vec2 }
import ./census { take_census }
import ./managing { run, settled }
import ./plan { Room }
import ./whims { Whims }
import ./world { Order, World }

const in_library = Room.library.on_floor(100, 0)

fn events(house: World) -> List<Event> { house.chronicle.marks.map(mark => mark.event) }

fn patches(house: World) -> Int {
  Room.all.sum(room => house.count_in(house.layout.find(room, :floor), :used))
}

// Runs for a tick, and adds the mice that took one of these chores with no tolerance as low as a
// specialist's.
fn watch_novices(edit house: World, edit novices: Set<Size>, is_counted: fn(Size) -> Bool) {
  before = house.household.servants.map(servant => servant.job)
  house.run_for(0.1)
  for k, servant in house.household.servants {
    job = servant.job else continue
    is_new = job != before[k] and job.stage is :fetching | :collecting
    if is_new and is_counted(job.spot) and servant.tolerances.all(each => each.level > 3200) {
      novices.add(k)
    }
  }
}

// Throws a banquet, and checks its entry on every tick until its last dish is eaten.
fn banquet_entry(edit house: World) -> Emergency {
  (began, hall) = (house.ticks, copy house.banquet.table)
  var novices = Set<Size>()

  // The plates that an earlier banquet left aren't this one's chores.
  var leftovers = Set.of(List.filled_by(hall.end - hall.first, k => hall.first + k))
  house.obey(:banquet)
  while house.banquet.dishes_left > 0 {
    expect house.chronicle.emergencies[0].ended is none and house.ticks < began + 20_000
    leftovers.retain(at => house.household.spots[at].state == :used)
    watch_novices(
      edit house,
      edit novices,
      at => hall.first <= at < hall.end and not leftovers.has(at),
    )
    expect house.chronicle.emergencies[0].novices == novices
    expect house.chronicle.emergencies[0].length(house.ticks) == house.ticks - began
    if house.banquet.dishes_left > 0 and house.ticks % 100 == 0 { expect not house.obey(:banquet) }
  }

  expect house.chronicle.emergencies[0].ended == house.ticks
  house.chronicle.emergencies[0]
}

test "a banquet has one entry, which lasts until its last dish is eaten, and longer with less staff" {
  set_time_limit(5m)
  var house = settled(), smaller = settled()
  first = banquet_entry(edit house)
  expect 1200 <= first.length(0) <= 1800 and first.staff == 2400 and first.was_practice_on
  expect first.novices.size > 100 and not first.has_staff_changed and not first.has_practice_changed
  expect house.chronicle.marks == [Mark { tick: 2400, event: :emergency(:banquet) }]

  // The next is thrown at once, with dirty plates on the table, and leaves the first as it was.
  next = banquet_entry(edit house)
  expect house.chronicle.emergencies == [next, first]

  smaller.set_staff(600)
  run(edit smaller, 180)
  slower = banquet_entry(edit smaller)
  expect slower.staff == 600 and not slower.has_staff_changed and slower.length(0) > first.length(0)
}

test "spills join one emergency, which ends when the last patch is picked up" {
  var house = settled(), novices = Set<Size>()
  house.obey(:soot(vec2(1400, 0)))
  expect house.chronicle == Chronicle()

  house.obey(:soot(in_library))
  while patches(house) > 0 {
    if house.ticks == 2420 { expect house.obey(:soot(Room.nursery.on_floor(100, 0))) }
    if house.ticks == 2450 { house.set_practice(false) }
    expect house.chronicle.emergencies.map(entry => entry.ended) == [none]
    spots = copy house.household.spots
    watch_novices(edit house, edit novices, at => spots[at].good == :soot)
  }

  // It was picked up during the last tick, and before that was counted.
  first = Emergency {
    cause: :soot,
    began: 2400,
    staff: 2400,
    was_practice_on: true,
    ended: house.ticks - 1,
    has_practice_changed: true,
    novices,
  }

  expect house.chronicle.emergencies == [first] and novices.size > 0
  expect events(house) == [Event.emergency(:soot), :practice(false)]

  house.obey(:soot(in_library))
  house.set_staff(2100)
  house.set_staff(2400)
  second = Emergency { cause: :soot, began: house.ticks, staff: 2400, was_practice_on: false }
  expect house.chronicle.emergencies == [Emergency { ..second, has_staff_changed: true }, first]
}

test "a spill in the very frame that the house is clean starts a new entry, and ten are kept" {
  var house = settled(), starts = List<Int>()
  for _ in 0..12 {
    starts.insert(0, house.ticks)
    house.obey(:soot(in_library))
    while patches(house) > 0 { house.run_for(0.03) }
  }

  expect house.chronicle.emergencies.map(entry => entry.began) == starts[..10]
  expect house.chronicle.emergencies.all(entry => entry.ended is not none)
}

test "the dolls' doings are noted too, but nothing that changes nothing, and marks last six minutes" {
  var house = settled(), dolls = Whims()
  house.set_staff(2400)
  house.set_practice(true)
  for _ in 0..3 { expect dolls.wait_for(140, edit house) is not none }
  house.obey(:vacation(:cooking))
  expect events(house) == [Event.emergency(:banquet), :emergency(:soot), :vacation(:cooking)]
  expect house.chronicle.emergencies.map(entry => entry.cause) == [Cause.soot, :banquet]

  run(edit house, 360)
  expect events(house).size == 3
  house.run_for(0.1)
  expect events(house).is_empty() and house.chronicle.emergencies.size == 2
}

test "an order that comes to nothing leaves no trace in the house" {
  var house = settled()
  for order in [Order.banquet, :vacation(:cooking)] { expect house.obey(order) }
  var twin = copy house
  (sky, west_stairs) = (vec2(1400, 0), vec2(330, 300))
  for order in [Order.banquet, :vacation(:cooking), :soot(sky), :soot(west_stairs)] {
    expect not house.obey(order)
  }

  run(edit house, 60)
  run(edit twin, 60)
  expect house == twin and house.chronicle.marks.size == 2
}

test "a spill counts only if it finds a bare patch, and forty in one place make one entry" {
  var house = settled(), counted = List<Int>()
  for turn in 1..=40 {
    if house.obey(:soot(Room.library.on_floor(135, 0))) { counted.push(turn) }
  }

  expect counted == [1, 2, 3, 6, 8, 9]
  run(edit house, 60)
  expect events(house) == [Event.emergency(:soot)]
  expect house.chronicle.emergencies.map(entry => (entry.began, entry.ended))
    == [(2400, some(2548))]
  expect house.waits.mean(none) == 66 and take_census(house).reserve == 1505
}
