import ../rules/ringing
import ../rules/trades { Good, Trade }
import ./census { take_census }
import ./helpers { in_library, run, sooty_rooms }

fn specialists(world: World, trade: Trade) -> Int {
  world.mice.count(body => body.is_specialist and body.trade == trade)
}

fn sleepers(world: World) -> Int { world.mice.count(body => body.purpose == :sleeping) }

test "trades emerge from mice that had none, and a reserve stays in bed" {
  var world = World(each(1, 2))
  frame_rate = each(10, 60)
  run(edit world, 5, frame_rate: frame_rate)
  expect Trade.all.all(trade => specialists(world, trade) == 0)

  run(edit world, 175, frame_rate: frame_rate)
  expect Trade.all.all(trade => 50 < specialists(world, trade) < 300)
  expect sleepers(world) > 1000

  // They do nearly all of the work, and hardly any has two trades.
  working = world.mice.filter(body => body.purpose == :working)
  expect working.count(body => body.is_specialist) * 10 > working.size * 8
  expect world.household.servants.count(
    servant => Trade.all.count(trade => servant.tolerance(trade) <= mouse.specialist_level) > 1
  ) < 30
}

test "a job is taken for just the ringing that reaches the mouse where it stands" {
  var world = World(3), taken = 0
  world.run_for(30)
  for _ in 0..100 {
    before = copy world.household
    world.tick()
    for k, servant in world.household.servants {
      job = servant.job else continue
      if before.servants[k].job is not none { continue }
      bell = world.layout.sites[job.spot].room.bell()
      loudness = before.spots[job.spot].next_loudness(none)
      reaching = ringing.heard(loudness, bell, plan.place_of(world.mice[k].walker.at))
      expect job.heard == reaching and reaching > servant.tolerance(job.trade())
      taken += 1
    }

    world.move_mice(tick_seconds)
  }

  expect taken > 100
}

test "things change hands only where the mouse is standing" {
  var world = World(4), handed = 0
  world.run_for(60)
  for _ in 0..100 {
    world.tick()
    before = copy world.household.servants
    world.move_mice(tick_seconds)
    for k, servant in before {
      job = servant.job else continue
      if world.household.servants[k].job == job { continue }
      at = world.mice[k].walker.at
      match job.stage {
        :fetching | :returning => expect plan.room_at(at) == haunts.store_of(job.good)
        :delivering | :collecting => expect at == world.layout.sites[job.spot].foothold
      }

      handed += 1
    }
  }

  expect handed > 200
}

test "a banquet wakes the reserve, is all eaten and cleared, and then the reserve goes back to bed" {
  var world = World(5)
  world.run_for(150)
  (cooks, asleep) = (specialists(world, :cooking), sleepers(world))
  world.obey(:banquet)
  expect world.banquet.dishes_left == 708

  world.run_for(30)
  expect sleepers(world) < asleep - 150

  // By the second course, the recruits have become cooks.
  world.run_for(70)
  expect specialists(world, :cooking) > cooks + 40

  // Another banquet can't be thrown on top of this one.
  left = world.banquet.dishes_left
  world.obey(:banquet)
  expect world.banquet.dishes_left == left and 0 < left < 708

  world.run_for(140)
  expect world.banquet.dishes_left == 0 and world.count_in(world.banquet.table, :bare) == 236
  expect sleepers(world) > asleep - 150
}

test "every guest is brought three dinners, and the page counts each as it's put down" {
  var world = World(5)
  world.run_for(100)
  world.obey(:banquet)
  hall = copy world.banquet.table
  var dinners: List<Int> = List.filled(hall.end - hall.first, 0)
  while world.banquet.dishes_left > 0 {
    expect take_census(world).banquet?.served == dinners.sum() and world.seconds() < 340
    before = copy world.household.servants
    world.run_for(0.1)
    for k, servant in before {
      job = servant.job else continue
      has_put_down = job.stage == :delivering and world.household.servants[k].job != job
      if has_put_down and hall.first <= job.spot < hall.end { dinners[job.spot - hall.first] += 1 }
    }
  }

  expect dinners == List.filled(236, 3) and take_census(world).banquet is none
}

// Runs for half a day, and returns how many seconds a fresh plate and a fresh lump of coal lasted.
fn lifetimes_over_half_day(edit world: World, edit used: Set<Size>) -> (F64, F64) {
  var ticks_fresh = [0.0; 4], uses = [0.0; 4]
  for _ in 0..1200 {
    before = copy world.household.spots
    world.run_for(0.1)
    for at, spot in before {
      if spot.state != :fresh { continue }
      ticks_fresh[Int(spot.good)] += 1
      if world.household.spots[at].state == :fresh { continue }
      uses[Int(spot.good)] += 1
      used.add(at)
    }
  }

  (plate, coal) = (Int(Good.plate), Int(Good.coal))
  (ticks_fresh[plate] / uses[plate] / 10, ticks_fresh[coal] / uses[coal] / 10)
}

test "the dolls use every table, bed and grate, and eat faster by day and burn faster by night" {
  var world = World(5), used = Set<Size>()

  // That's until six in the morning on the second day.
  world.run_for(252)
  (plate_by_day, coal_by_day) = lifetimes_over_half_day(edit world, edit used)
  (plate_by_night, coal_by_night) = lifetimes_over_half_day(edit world, edit used)
  expect plate_by_night > plate_by_day * 1.3 and coal_by_day > coal_by_night * 1.3
  for at, spot in world.household.spots { expect used.has(at) == not spot.is_urgent }
}

test "the mice run to a banquet and to soot, and walk to everyday chores" {
  var world = World(5), runners = 0, walkers = 0
  world.run_for(60)
  world.obey(:banquet)
  world.obey(:soot(in_library))
  world.run_for(20)
  before = copy world.mice
  world.move_mice(0.1)
  for k, body in world.mice {
    job = world.household.servants[k].job else continue
    if not before[k].walker.is_walking() or not body.walker.is_walking() { continue }
    speed = (body.walker.distance_walked - before[k].walker.distance_walked) * 10
    if job.good == :soot or world.banquet.table.first <= job.spot < world.banquet.table.end {
      expect speed > 87.5
      runners += 1
    } else {
      expect 54 < speed < 87.5
      walkers += 1
    }
  }

  expect runners > 100 and walkers > 100
}

test "carpets wear just under the mice that are crossing them, and are mended once a second" {
  var world = World(5), expected = Carpets()
  for _ in 0..400 {
    world.move_mice(tick_seconds)
    if world.ticks % 10 == 9 { expected.mend() }
    for body in world.mice {
      if body.walker.is_walking() and not body.walker.is_on_stairs() {
        expected.tread(body.walker.at)
      }
    }

    world.tick()
  }

  expect world.carpets == expected and expected.steps.count(steps => steps > 10) > 1000
}

test "soot can be dragged through every room, before any has been swept" {
  var world = World(5)
  for room in plan.Room.all {
    for x in 15..room.width().to_int_clamped() by 30 { world.obey(:soot(room.on_floor(F32(x), 0))) }
  }

  expect sooty_rooms(world) == plan.Room.all
}

test "every spill leaves soot under it, however much is on the floors and in paws already" {
  var world = World(5), luck = Luck(each(1, 2))
  seconds_between: F32 = each(0, 0.02, 0.2)
  for _ in 0..600 {
    room = plan.Room.all[luck.between(0, F32(plan.Room.all.size)).to_int_clamped()]
    at = room.on_floor(luck.between(0, room.width() - 1), 0)
    world.obey(:soot(at))
    floor = world.layout.find(room, :floor)
    for patch in floor.first..floor.end {
      is_under = (world.layout.sites[patch].at.x - at.x).abs() < 30
      if is_under { expect world.household.spots[patch].holds(:soot) }
    }

    world.run_for(seconds_between)
  }
}

test "a cloud of soot settles in a little over two seconds" {
  var world = World(5)
  world.obey(:soot(in_library))
  world.run_for(2)
  expect world.spills.clouds.size == 1
  world.run_for(0.3)
  expect world.spills.clouds.is_empty()
}

test "the best cooks go to the seaside, others take their place, and they come back rusty" {
  var world = World(6)
  world.run_for(120)
  world.obey(:vacation(:cooking))
  party = copy world.vacations.trips[0].party
  expect party.size == 110
  dullest_sent = party.map(k => world.household.servants[k].tolerance(:cooking)).max() else 0
  expect world.household.servants.all(
    s => s.is_on_vacation or s.tolerance(:cooking) >= dullest_sent
  )

  // A second party can't go while the first is away.
  world.run_for(60)
  world.obey(:vacation(:cooking))
  expect world.household.servants.count(servant => servant.is_on_vacation) == 110
  expect party.all(k => world.mice[k].walker.at.x > plan.house_width)
  expect party.map(k => world.mice[k].walker.last_stop()) == haunts.towels[..110]

  world.run_for(31)
  expect world.vacations.trips.is_empty()
    and world.household.servants.all(s => not s.is_on_vacation)
  expect party.count(k => world.mice[k].is_specialist) < 10 and specialists(world, :cooking) > 70
}

test "nobody goes on vacation from a trade that has no specialists" {
  var world = World(7)
  world.obey(:vacation(:beds))
  expect world.vacations.trips.is_empty()
}

// The viewer may do anything at any time, and the house has to catch up afterward.
test "no chore is left undone after any run of emergencies" {
  var world = World(8), luck = Luck(each(1, 2))
  frame_rate = each(10, 60)
  for round in 0..40 {
    world.obey(:banquet)
    world.obey(:vacation(Trade.all[round % trade_count]))
    for _ in 0..6 {
      world.obey(:soot(shading.vec2(luck.between(0, 1280), luck.between(0, 630))))
    }

    run(edit world, 3, frame_rate: frame_rate)
  }

  run(edit world, 240, frame_rate: frame_rate)
  expect world.banquet.dishes_left == 0 and world.household.in_store(:soot) == Good.soot.supply
  expect world.bells.all.all(bell => bell.loudness < 9000) and sleepers(world) > 1000
}
