import ../rules/ringing
import ../rules/trades { Trade }

fn specialists(world: World, trade: Trade) -> Int {
  world.mice.count(body => body.is_specialist and body.trade == trade)
}

fn sleepers(world: World) -> Int { world.mice.count(body => body.purpose == :sleeping) }

// The page goes by frames, which are much shorter than a tick.
fn play_for(edit world: World, seconds: Int, frame_rate: Int) {
  for _ in 0..seconds * frame_rate { world.run_for(1 / F32(frame_rate)) }
}

test "trades emerge from mice that had none, and a reserve stays in bed" {
  var world = World(each(1, 2))
  frame_rate = each(10, 60)
  play_for(edit world, 5, frame_rate)
  expect Trade.all.all(trade => specialists(world, trade) == 0)

  play_for(edit world, 175, frame_rate)
  expect Trade.all.all(trade => 50 < specialists(world, trade) < 300)
  expect sleepers(world) > 1000

  // They do nearly all of the work, and hardly any has two trades.
  working = world.mice.filter(body => body.purpose == :working)
  expect working.count(body => body.is_specialist) * 10 > working.size * 8
  expect world.house.servants.count(
    servant => Trade.all.count(trade => servant.tolerance(trade) <= mouse.specialist_level) > 1
  ) < 30
}

test "a job is taken for just the ringing that reaches the mouse where it stands" {
  var world = World(3), taken = 0
  world.run_for(30)
  for _ in 0..100 {
    before = copy world.house
    world.tick()
    for k, servant in world.house.servants {
      job = servant.job else continue
      if before.servants[k].job is not none { continue }
      bell = world.layout.sites[job.spot].room.bell()
      loudness = before.spots[job.spot].next_loudness()
      reaching = ringing.heard(loudness, bell, plan.place_of(world.mice[k].walker.at))
      expect job.heard == reaching and reaching > servant.tolerance(job.trade())
      taken += 1
    }

    world.move_mice(tick_seconds)
  }

  expect taken > 100
}

test "things change hands only where the mouse is standing" {
  var world = World(4), handed = 0
  world.run_for(60)
  for _ in 0..100 {
    world.tick()
    before = copy world.house.servants
    world.move_mice(tick_seconds)
    for k, servant in before {
      job = servant.job else continue
      if world.house.servants[k].job == job { continue }
      at = world.mice[k].walker.at
      match job.stage {
        :fetching | :returning => expect plan.room_at(at) == haunts.store_of(job.good)
        :delivering | :collecting => expect at == world.layout.sites[job.spot].foothold
      }

      handed += 1
    }
  }

  expect handed > 200
}

test "a banquet wakes the reserve, is all eaten and cleared, and then the reserve goes back to bed" {
  var world = World(5)
  world.run_for(150)
  (cooks, asleep) = (specialists(world, :cooking), sleepers(world))
  world.obey(:banquet)
  expect world.feast.dishes_left == 708

  world.run_for(30)
  expect sleepers(world) < asleep - 150

  // By the second course, the recruits have become cooks.
  world.run_for(70)
  expect specialists(world, :cooking) > cooks + 40

  // Another banquet can't be thrown on top of this one.
  left = world.feast.dishes_left
  world.obey(:banquet)
  expect world.feast.dishes_left == left and 0 < left < 708

  world.run_for(140)
  expect world.feast.dishes_left == 0 and world.count_in(world.feast.board, :bare) == 236
  expect sleepers(world) > asleep - 150
}

test "the best cooks go to the seaside, others take their place, and they come back rusty" {
  var world = World(6)
  world.run_for(120)
  world.obey(:vacation(:cooking))
  party = copy world.leave.trips[0].party
  expect party.size == 110
  dullest_sent = party.map(k => world.house.servants[k].tolerance(:cooking)).max() else 0
  expect world.house.servants.all(s => s.is_on_vacation or s.tolerance(:cooking) >= dullest_sent)

  // A second party can't go while the first is away.
  world.run_for(60)
  world.obey(:vacation(:cooking))
  expect world.house.servants.count(servant => servant.is_on_vacation) == 110
  expect party.all(k => world.mice[k].walker.at.x > plan.house_width)

  world.run_for(31)
  expect world.leave.trips.is_empty() and world.house.servants.all(s => not s.is_on_vacation)
  expect party.count(k => world.mice[k].is_specialist) < 10 and specialists(world, :cooking) > 70
}

test "nobody goes on vacation from a trade that has no specialists" {
  var world = World(7)
  world.obey(:vacation(:beds))
  expect world.leave.trips.is_empty()
}

// The viewer may do anything at any time, and the house has to catch up afterward.
test "no chore is left undone after any run of emergencies" {
  var world = World(8), chance = Luck(each(1, 2))
  frame_rate = each(10, 60)
  for round in 0..40 {
    world.obey(:banquet)
    world.obey(:vacation(Trade.all[round % trade_count]))
    for _ in 0..6 {
      world.obey(:soot(shading.vec2(chance.between(0, 1280), chance.between(0, 630))))
    }

    play_for(edit world, 3, frame_rate)
  }

  play_for(edit world, 240, frame_rate)
  expect world.feast.dishes_left == 0 and world.house.in_store(:soot) == 1200
  expect world.bells.all.all(bell => bell.loudness < 9000) and sleepers(world) > 1000
}
