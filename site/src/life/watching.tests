// Watches whole houses frame by frame, and checks the rules against what changes. Its figures and
// its arithmetic are its own, so that it doesn't share a slip with the code or the claims.
import shading { Vec2, vec2 }
import ../rules/servant { Job, Servant }
import ../rules/spot { Spot }
import ../rules/trades { Good, Trade }
import ./helpers { in_library }
import ./layout { Layout }
import ./luck { Luck }
import ./plan { Room }
import ./staff { Staff, mouse_count }
import ./world { Order, World }

// A brisk mouse in a hurry covers this much in a second.
const top_speed: F32 = 112

table store_room(good: Good) -> Room {
  :plate => :pantry
  :sheet => :linen_room
  :coal  => :coal_cellar
  :soot  => :cinder_room
}

// All that's compared from one frame to the next. `stored` has the plates, sheets and coal.
data Snapshot {
  ticks: Int,
  spots: List<Spot>,
  servants: List<Servant>,
  places: List<Vec2>,
  stored: List<Int>,
  staff: Int,
  is_practice_on: Bool,
  muffled: Room?,
  first_rang: List<Int?>,
}

fn snapshot(world: World) -> Snapshot {
  Snapshot {
    ticks: world.ticks,
    spots: world.household.spots,
    servants: world.household.servants,
    places: world.mice.map(body => body.walker.at),
    stored: [Good.plate, :sheet, :coal].map(good => Int(world.household.in_store(good))),
    staff: world.staff,
    is_practice_on: world.household.is_practice_on,
    muffled: world.muffled_room(),
    first_rang: world.waits.first_rang,
  }
}

// `on_job` has the seconds that each mouse has spent on its job. The counts let a test tell that it
// had something to judge.
data Watch {
  on_job: List<F32> = List.filled(mouse_count, 0),
  taken: Int = 0,
  urgent_steps: Int = 0,
  soot_steps: Int = 0,
  steps_on_vacation: Int = 0,
  steps_after_notice: Int = 0,
  departures: Int = 0,
  taken_muffled: Int = 0,
}

fn check_frame(was: Snapshot, now: Snapshot, seconds: F32, layout: Layout, edit watch: Watch) {
  has_ticked = now.ticks > was.ticks
  var stored = copy was.stored, handled = Set<Size>()
  for k, servant in now.servants {
    (earlier, at) = (was.servants[k], now.places[k])
    expect (at - was.places[k]).length() <= top_speed * seconds + 0.02
    if not has_ticked { expect servant.tolerances == earlier.tolerances }
    if has_ticked and (not now.is_practice_on or (earlier.job is none and servant.job is none)) {
      for trade, tolerance in earlier.tolerances {
        expect servant.tolerances[trade].level == min(tolerance.level + 8, tolerance.inborn)
      }
    }

    // The only way out is the front door, and nobody takes a load or a claim through it.
    if was.places[k].x <= 1280 < at.x {
      expect 478 < at.y < 516 and (servant.job is none or not servant.is_let_go)
      if servant.is_let_go { watch.departures += 1 }
    }

    // No chore is kept waiting by a mouse that has claimed it and is stuck.
    watch.on_job[k] = if servant.job is none { 0 } else { watch.on_job[k] + seconds }
    expect watch.on_job[k] < 90
    if servant.job == earlier.job { continue }

    if earlier.job is some(job) {
      if job.stage is :fetching | :returning {
        expect plan.room_at(at) == store_room(job.good)
        if job.good != :soot {
          stored[Int(job.good)] += if job.stage == :fetching { -1 } else { 1 }
        }
      } else {
        expect at == layout.sites[job.spot].foothold
        handled.add(job.spot)
      }

      if now.spots[job.spot].is_urgent { watch.urgent_steps += 1 }
      if job.good == :soot { watch.soot_steps += 1 }
      if servant.is_on_vacation { watch.steps_on_vacation += 1 }
      if servant.is_let_go { watch.steps_after_notice += 1 }
    }

    if servant.job is some(job) and job.stage is :fetching | :collecting {
      expect has_ticked and not servant.is_on_vacation and not servant.is_let_go
      room = layout.sites[job.spot].room
      check_ringing(job, servant, at, louder(was, job.spot, room), room)
      if room == was.muffled { watch.taken_muffled += 1 }
      watch.taken += 1
      watch.on_job[k] = 0
    }
  }

  expect now.stored == stored
  expect now.servants.count(servant => not servant.is_let_go) == now.staff
  for at, spot in now.spots {
    earlier = was.spots[at]
    if spot == earlier and spot.state is :bare | :fresh { continue }
    if spot.good != :soot and (spot.state is :fresh | :used) != (earlier.state is :fresh | :used) {
      expect handled.has(at)
    }

    if earlier.state is :wanting | :used and earlier.claimant is none and spot.claimant is none {
      expect spot.loudness
        == if has_ticked { louder(was, at, layout.sites[at].room) } else { earlier.loudness }
    }
  }
}

// How hard a chore should ring on the next tick. Its age is taken from the daybook's clock.
fn louder(was: Snapshot, at: Size, room: Room) -> Int {
  (spot, now) = (was.spots[at], was.ticks + 1)
  rings = now - (was.first_rang[at] else now) + 1
  usual = rings * (if spot.is_urgent { 120 } else { 45 })
  min(if room == was.muffled { max(usual / 2, spot.loudness + 1) } else { usual }, 14_000)
}

// The ringing loses one for each unit across the house, and 260 for each storey.
fn check_ringing(job: Job, servant: Servant, at: Vec2, loudness: Int, room: Room) {
  across = (at.x - (room.left + room.right) / 2).abs()
  storeys = ((at.y / 105).floor() - F32(room.storey)).abs()
  expect F32(job.heard).is_near(F32(loudness) - across - storeys * 260, 1)
  expect job.heard > servant.tolerances[Int(job.trade())].level
}

// The page steps by a frame at a time, which is seldom a whole tick, and may be a different length
// each time.
table Frames  | shortest: F32 | longest: F32 {
  steady      | 0.0167        | 0.0167
  uneven      | 0.001         | 0.1
  whole_ticks | 0.1           | 0.1
}

fn watch_until(edit world: World, end: F64, frames: Frames, edit watch: Watch, edit luck: Luck) {
  var was = snapshot(world)
  while world.seconds() < end {
    (start, seconds) = (world.seconds(), luck.between(frames.shortest, frames.longest))
    world.run_for(seconds)
    expect (world.seconds() - start).is_near(F64(seconds), 0.000_001)
    now = snapshot(world)
    check_frame(was, now, seconds, world.layout, edit watch)
    was = now
  }
}

// Has the house obey, and checks that all it did at once was to drop soot or send mice away, and
// that it says truly whether anything happened.
fn give(edit world: World, order: Order) {
  (was, banquet) = (snapshot(world), copy world.banquet)
  has_obeyed = world.obey(order)
  expect has_obeyed == (snapshot(world) != was or world.banquet != banquet)
  var unused = Watch {}
  check_frame(was, snapshot(world), 0, world.layout, edit unused)
}

// Sets both controls, and checks that nobody moved or lost a job by it.
fn manage(edit world: World, staff: Staff, is_practice_on: Bool) {
  was = snapshot(world)
  world.set_staff(staff)
  world.set_practice(is_practice_on)
  now = snapshot(world)
  expect now.staff == staff and now.is_practice_on == is_practice_on
  expect now.servants.map(servant => servant.job) == was.servants.map(servant => servant.job)
  var unused = Watch {}
  check_frame(was, now, 0, world.layout, edit unused)
}

// Moves the cloth, and checks that nothing else changes at once.
fn muffle(edit world: World, room: Room?) {
  was = snapshot(world)
  world.muffle(room)
  expect snapshot(world) == Snapshot { ..was, muffled: room }
}

test "the rules hold in every frame of an uproar, at any frame rate" {
  set_time_limit(5m)
  frames = each(Frames.steady, Frames.uneven, Frames.whole_ticks)
  var world = World(9), luck = Luck(1), watch = Watch {}
  world.run_for(60)
  for second in 60..170 {
    give(edit world, :banquet)
    give(edit world, :soot(vec2(luck.between(0, 1280), luck.between(0, 630))))
    if second % 6 == 5 { give(edit world, :vacation(Trade.all[second / 6 % 6])) }
    watch_until(edit world, F64(second + 1), frames, edit watch, edit luck)
  }

  expect world.ticks == 1700 and watch.taken > 3000
  expect watch.urgent_steps > 2000 and watch.soot_steps > 1000 and watch.steps_on_vacation > 200
}

test "the rules hold in every frame while the staff and practice keep changing" {
  set_time_limit(5m)
  frames = each(Frames.uneven, Frames.whole_ticks)
  var world = World(9), luck = Luck(1), watch = Watch {}
  world.run_for(100)
  for round, staff in [300, 2400, 900, 600, 600, 300, 300, 1500, 1200, 2400, 300, 2100] {
    give(edit world, :banquet)
    give(edit world, :soot(in_library))
    give(edit world, :vacation(Trade.all[round % 6]))
    manage(edit world, staff, round % 4 != 2)
    watch_until(edit world, world.seconds() + F64(1 + round % 3 * 9), frames, edit watch, edit luck)
  }

  expect watch.taken > 3000 and watch.steps_after_notice > 1000 and watch.departures > 1000
}

test "the rules hold in every frame while the cloth is moved about a busy house" {
  set_time_limit(5m)
  var world = World(9), luck = Luck(1), watch = Watch {}
  world.run_for(100)
  world.set_staff(each(2400, 600))
  rooms: List<Room?> = [:banquet_hall, :library, :banquet_hall, none, :nursery, :library]
  for round, room in rooms {
    give(edit world, :banquet)
    give(edit world, :soot(in_library))
    muffle(edit world, room)
    watch_until(
      edit world,
      world.seconds() + F64(3 + round % 3 * 16),
      :uneven,
      edit watch,
      edit luck,
    )
  }

  expect watch.taken > 2000 and watch.taken_muffled > 100
}

// A viewer may press anywhere, in the house or out of it.
type Deed = order(Order) | spill_indoors(Room, u8) | set_controls(u8, Bool) | move_cloth(Room?)
type Deeds = List<Deed> where it.size <= 6

test "the rules hold whatever the viewer does, in any house" (seed: u32, deeds: Deeds) {
  set_time_limit(5m)
  var world = World(seed), luck = Luck(seed), watch = Watch {}
  world.run_for(42)
  for deed in deeds {
    match deed {
      :order(order) => give(edit world, order)
      :spill_indoors(room, along) => give(edit world, :soot(room.on_floor(F32(along), 0)))
      :set_controls(steps, is_on) => manage(edit world, (Int(steps) % 8 + 1) * 300, is_on)
      :move_cloth(room) => muffle(edit world, room)
    }

    watch_until(edit world, world.seconds() + 3, :uneven, edit watch, edit luck)
  }

  watch_until(edit world, world.seconds() + 10, :uneven, edit watch, edit luck)
  expect watch.taken > 100
}

// How far the worst of these chores is beyond what a mouse can bear, where it stands.
fn worst_excess(chores: [Spot], servant: Servant, at: Vec2) -> Int {
  place = plan.place_of(at)
  chores
      .map(chore => {
        toll = (chore.bell.x - place.x).abs() + (chore.bell.storey - place.storey).abs() * 260
        chore.loudness - toll - servant.tolerance(chore.trade())
      })
      .max()
    else 0
}

// Of the chores that nobody has taken, the loudest for each trade in each room.
fn loudest_chores(world: World) -> List<Spot> {
  waiting = world.household.spots.filter(spot => spot.loudness > 0).sorted_by(spot => spot.loudness)
  Map.of(waiting, spot => ((spot.bell, spot.trade()), spot)).values()
}

test "every free mouse answers an unbearable bell within half a second, and the worst one first" {
  set_time_limit(5m)
  var world = World(10), answered = 0
  var ticks_ignored: List<Int> = List.filled(mouse_count, 0)
  world.run_for(30)
  if each(false, true) { world.muffle(:banquet_hall) }
  world.obey(:banquet)
  for _ in 0..600 {
    was = snapshot(world)
    world.run_for(0.1)
    chores = loudest_chores(world)
    for k, servant in world.household.servants {
      if was.servants[k].job is not none { continue }
      excess = worst_excess(chores, servant, world.mice[k].walker.at)
      ticks_ignored[k] = if servant.job is none and excess > 0 { ticks_ignored[k] + 1 } else { 0 }
      expect ticks_ignored[k] < 5
      if servant.job is some(job) {
        expect job.heard - job.tolerated >= excess
        answered += 1
      }
    }
  }

  expect answered > 1000
}
