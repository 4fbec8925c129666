// Keeps a daybook of its own from outside, by comparing the house with how it was a frame before.
import ./census { take_census }
import ./chronicle { Cause }
import ./helpers { in_library, middle_of, run, settled }
import ./luck { Luck }

data Chore { trade: Trade, room: Room, first_rang: Int }
data Answer { trade: Trade, waited: Int, tick: Int }
data Onlooker { ringing: Map<Int, Chore> = Map(), answers: List<Answer> = [] }

// It goes by the mice's jobs, where the daybook goes by the spots.
fn Onlooker.watch(edit self, edit world: World, seconds: F32) {
  before = world.household.servants.map(servant => servant.job)
  world.run_for(seconds)
  for k, servant in world.household.servants {
    job = servant.job else continue
    if job == before[k] or job.stage is not :fetching | :collecting { continue }
    chore = @ringing.swap_remove(job.spot) else panic("a silent chore was taken")
    waited = world.ticks - chore.first_rang
    @answers.push(Answer { trade: job.trade(), waited, tick: world.ticks })
  }

  for at, spot in world.household.spots {
    if spot.loudness == 0 or @ringing.has(at) { continue }
    room = plan.room_at(world.layout.sites[at].at) else panic("it's in no room")
    @ringing[at] = Chore { trade: spot.trade(), room, first_rang: world.ticks }
  }
}

fn Onlooker.check_waits(self, world: World) {
  daybook = read_daybook(world)
  expect daybook.whole_house.trade is none
    and daybook.trades.filter_map(count => count.trade) == Trade.all
  for count in daybook.trades + [daybook.whole_house] {
    trades = Trade.all.filter(trade => count.trade is none or count.trade == trade)
    answers =
      @answers.filter(answer => answer.tick > world.ticks - 600 and trades.has(answer.trade))
    mean = F64(answers.sum(answer => answer.waited)) / F64(answers.size)
    expect count.mean == if answers.is_empty() { none } else { mean.round().to_int() }

    chores = @ringing.values().filter(chore => trades.has(chore.trade))
    expect count.longest?.ticks == chores.map(chore => world.ticks - chore.first_rang).max()
    if count.longest is some(longest) {
      expect chores.any(
        chore => chore.room == longest.room and world.ticks - chore.first_rang == longest.ticks
      )
    }
  }
}

fn Onlooker.watch_until(edit self, edit world: World, second: Int, edit luck: Luck) {
  while world.ticks < second * 10 {
    ticks_before = world.ticks
    @watch(edit world, luck.between(0.02, 0.1))
    if world.ticks > ticks_before and world.ticks % 25 == 0 { @check_waits(world) }
  }
}

test "the waits are those that an onlooker notes, in a settled house and in one that's swamped" {
  set_time_limit(5m)
  var world = World(1), onlooker = Onlooker {}, luck = Luck(1)
  onlooker.check_waits(world)
  onlooker.watch_until(edit world, 240, edit luck)
  expect read_daybook(world).whole_house.mean is some(settled_mean) and 50 <= settled_mean <= 110

  world.set_staff(300)
  world.obey(:banquet)
  world.obey(:soot(in_library))
  onlooker.watch_until(edit world, 360, edit luck)
  world.set_staff(2400)
  onlooker.watch_until(edit world, 380, edit luck)
  expect onlooker.answers.count(answer => answer.waited > 500) > 100
}

test "the waits are still those that an onlooker notes while the cloth is moved about" {
  set_time_limit(5m)
  var world = World(1), onlooker = Onlooker {}, luck = Luck(1)
  rooms: List<Room?> = [:nursery, :banquet_hall, :library, none, :banquet_hall]
  for round, room in rooms {
    world.muffle(room)
    world.obey(:banquet)
    world.obey(:soot(in_library))
    onlooker.watch_until(edit world, 25 * (round + 1), edit luck)
  }

  expect onlooker.answers.size > 2000
}

test "after every kind of order and setting, the census and the daybook have their known figures" {
  var world = settled()
  world.muffle(:banquet_hall)
  world.obey(:banquet)
  world.obey(:vacation(:cooking))
  run(edit world, 30)
  world.set_staff(900)
  world.obey(:soot(middle_of(:library)))
  run(edit world, 30)
  world.set_practice(false)
  world.muffle(:nursery)
  run(edit world, 30)
  world.set_practice(true)
  world.set_staff(1500)
  world.muffle(none)
  run(edit world, 150)

  (census, daybook) = (take_census(world), read_daybook(world))
  expect census.trades.map(count => count.specialists) == [125, 164, 96, 148, 169, 198]
  expect census.learners == 58 and census.reserve == 542
  expect daybook.whole_house.mean == 72
  expect daybook.whole_house.longest == LongestWait { ticks: 134, room: :rose_bedroom }
  expect daybook.marks.size == 10 and daybook.emergencies.all(entry => entry.ended is not none)
  expect daybook.emergencies.map(
    entry => (entry.cause, entry.length(daybook.now), entry.novices.size)
  ) == [(Cause.soot, 182, 0), (:banquet, 1679, 429)]
}
