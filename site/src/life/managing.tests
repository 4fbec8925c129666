// The staff and the practice switch, tried on the house that every visit has.
import ./census { take_census }
import ./chronicle { Event }
import ./haunts
import ./helpers { run, settled }
import ./plan
import ./world { World }

fn mean_wait(world: World) -> F64 {
  F64(world.waits.mean(none) else panic("no chore was taken")) / 10
}

test "without practice the trades die out, and with it they come back" {
  var world = settled()
  world.set_practice(false)
  run(edit world, 40)
  expect take_census(world).trades.all(count => count.specialists == 0)

  run(edit world, 81)
  expect world.household.servants.map(servant => servant.tolerances)
    == World(1).household.servants.map(servant => servant.tolerances)

  run(edit world, 59)
  expect 12 <= mean_wait(world) <= 16

  world.set_practice(true)
  run(edit world, 180)
  expect take_census(world).trades.all(count => count.specialists > 0)
}

fn counted(world: World) -> Int {
  census = take_census(world)
  census.trades.sum(count => count.specialists) + census.learners + census.reserve + census.away
}

fn those_let_go(world: World) -> List<Int> {
  List.filled_by(2400, k => k).filter(k => world.household.servants[k].is_let_go)
}

fn in_attic(world: World) -> Int { world.mice.count(body => body.walker.at.y < 105) }

test "half the staff can go without losing a specialist, and the keenest of them come back first" {
  var world = settled()
  lowest =
    world.household.servants.map(servant => servant.tolerances.map(t => t.level).min() else 0)
  ranked = List.filled_by(2400, k => k).sorted_by(k => -lowest[k])
  world.set_staff(1200)
  expect those_let_go(world) == ranked[..1200].sorted()
  expect those_let_go(world).all(k => not world.mice[k].is_specialist)
  expect counted(world) == 1200 and take_census(world).leaving == 1200
  expect in_attic(world) > 1200

  run(edit world, 10)
  expect world.mice.count(body => body.purpose == :leaving and body.walker.is_on_stairs()) > 600

  run(edit world, 170)
  expect take_census(world).leaving == 0 and counted(world) == 1200 and in_attic(world) < 400
  expect mean_wait(world) < 11
  expect those_let_go(world).all(k => world.mice[k].walker.at == haunts.tree_foot)

  world.set_staff(1500)
  expect those_let_go(world) == ranked[..900].sorted() and counted(world) == 1500
}

// By the last change the tolerances have moved on, so ranking the mice afresh would pick others.
test "the last to go are the first recalled, however long ago the staff was changed" {
  var world = settled()
  world.set_staff(600)
  first_to_go = those_let_go(world)
  run(edit world, 60)
  world.set_staff(300)
  run(edit world, 120)
  world.set_staff(600)
  expect first_to_go.size == 1800 and those_let_go(world) == first_to_go
}

test "a cook that's let go with a plate in its paws serves it, and only then leaves" {
  var world = settled()
  world.set_staff(300)
  var serving = those_let_go(world).filter(k => {
    world.household.servants[k].works_at(:cooking) and world.household.servants[k].carries(:plate)
  })

  expect serving.size > 10
  for _ in 0..1800 {
    jobs = serving.map(k => world.household.servants[k].job else panic("it has no job"))
    world.run_for(0.1)
    for turn, k in serving {
      is_done = world.household.servants[k].job is none
      expect (world.mice[k].purpose == :leaving) == is_done
      expect world.household.spots[jobs[turn].spot].holds(:plate) == is_done
    }

    serving.retain(k => world.household.servants[k].job is not none)
    goods = take_census(world).goods
    expect goods.map(count => count.stored + count.in_rooms + count.carried) == [900, 600, 800]
  }

  expect serving.is_empty() and take_census(world).leaving == 0 and mean_wait(world) > 30
}

test "mice that are recalled a second after they were let go keep their jobs, or turn back" {
  var world = settled()
  world.set_staff(300)
  run(edit world, 1)
  (servants, bodies) = (copy world.household.servants, copy world.mice)
  expect bodies.count(body => body.purpose == :leaving) > 1000

  world.set_staff(2400)
  expect counted(world) == 2400 and take_census(world).leaving == 0
  for k, body in world.mice {
    expect world.household.servants[k].job == servants[k].job
      and body.walker.at == bodies[k].walker.at
    expect body.walker.last_stop().x < plan.house_width
    if servants[k].job is not none { expect body == bodies[k] }
  }

  expect world.chronicle.marks.map(mark => (mark.tick, mark.event))
    == [(2400, Event.staff(300)), (2410, :staff(2400))]
}

test "a party that's let go is over at once, and is recalled to the house and not to the seaside" {
  var world = settled()
  world.obey(:vacation(:cooking))
  party = copy world.vacations.trips[0].party
  run(edit world, 60)
  world.set_staff(300)
  expect party.size > 50 and party.all(k => world.household.servants[k].is_let_go)
  expect take_census(world).absences.is_empty() and take_census(world).away == 0

  run(edit world, 40)
  expect party.all(k => world.mice[k].is_out_of_sight())

  world.set_staff(2400)
  run(edit world, 15)
  expect party.all(k => world.mice[k].walker.at.x < plan.house_width)
  expect take_census(world).away == 0
}

test "a recalled mouse answers a bell from the tree, within half a second" {
  var world = settled()
  world.set_staff(300)
  run(edit world, 120)
  gone = those_let_go(world)
  world.set_staff(2400)
  world.run_for(0.5)
  answering = gone.filter(k => world.household.servants[k].job is not none)
  expect answering.size > 300
  expect answering.all(k => (world.mice[k].walker.at - haunts.tree_foot).length() < 50)
}
