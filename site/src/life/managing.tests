// The staff and the practice switch, tried on the house that every visit has.
import ./census { take_census }
import ./chronicle { Event }
import ./haunts
import ./plan
import ./world { World }

// It's four minutes into the first day, and nothing has been touched.
pub fn settled() -> World {
  var house = World(1)
  run(edit house, 240)
  house
}

// Goes by whole ticks, so that no rounding builds up.
pub fn run(edit house: World, seconds: Int) {
  for _ in 0..seconds * 10 { house.run_for(0.1) }
}

fn mean_wait(house: World) -> F64 {
  F64(house.waits.mean(none) else panic("no chore was taken")) / 10
}

test "without practice the trades die out, and with it they come back" {
  var house = settled()
  house.set_practice(false)
  run(edit house, 40)
  expect take_census(house).trades.all(count => count.specialists == 0)

  run(edit house, 81)
  expect house.household.servants.map(servant => servant.tolerances)
    == World(1).household.servants.map(servant => servant.tolerances)

  run(edit house, 59)
  expect 12 <= mean_wait(house) <= 16

  house.set_practice(true)
  run(edit house, 180)
  expect take_census(house).trades.all(count => count.specialists > 0)
}

fn counted(house: World) -> Int {
  census = take_census(house)
  census.trades.sum(count => count.specialists) + census.learners + census.reserve + census.away
}

fn those_let_go(house: World) -> List<Int> {
  List.filled_by(2400, k => k).filter(k => house.household.servants[k].is_let_go)
}

fn in_attic(house: World) -> Int { house.mice.count(body => body.walker.at.y < 105) }

test "half the staff can go without losing a specialist, and the keenest of them come back first" {
  var house = settled()
  lowest =
    house.household.servants.map(servant => servant.tolerances.map(t => t.level).min() else 0)
  ranked = List.filled_by(2400, k => k).sorted_by(k => -lowest[k])
  house.set_staff(1200)
  expect those_let_go(house) == ranked[..1200].sorted()
  expect those_let_go(house).all(k => not house.mice[k].is_specialist)
  expect counted(house) == 1200 and take_census(house).leaving == 1200
  expect in_attic(house) > 1200

  run(edit house, 10)
  expect house.mice.count(body => body.purpose == :leaving and body.walker.is_on_stairs()) > 600

  run(edit house, 170)
  expect take_census(house).leaving == 0 and counted(house) == 1200 and in_attic(house) < 400
  expect mean_wait(house) < 11
  expect those_let_go(house).all(k => house.mice[k].walker.at == haunts.tree_foot)

  house.set_staff(1500)
  expect those_let_go(house) == ranked[..900].sorted() and counted(house) == 1500
}

// By the last change the tolerances have moved on, so ranking the mice afresh would pick others.
test "the last to go are the first recalled, however long ago the staff was changed" {
  var house = settled()
  house.set_staff(600)
  first_to_go = those_let_go(house)
  run(edit house, 60)
  house.set_staff(300)
  run(edit house, 120)
  house.set_staff(600)
  expect first_to_go.size == 1800 and those_let_go(house) == first_to_go
}

test "a cook that's let go with a plate in its paws serves it, and only then leaves" {
  var house = settled()
  house.set_staff(300)
  var serving = those_let_go(house).filter(k => {
    house.household.servants[k].works_at(:cooking) and house.household.servants[k].carries(:plate)
  })

  expect serving.size > 10
  for _ in 0..1800 {
    jobs = serving.map(k => house.household.servants[k].job else panic("it has no job"))
    house.run_for(0.1)
    for turn, k in serving {
      is_done = house.household.servants[k].job is none
      expect (house.mice[k].purpose == :leaving) == is_done
      expect house.household.spots[jobs[turn].spot].holds(:plate) == is_done
    }

    serving.retain(k => house.household.servants[k].job is not none)
    goods = take_census(house).goods
    expect goods.map(count => count.stored + count.in_rooms + count.carried) == [900, 600, 800]
  }

  expect serving.is_empty() and take_census(house).leaving == 0 and mean_wait(house) > 30
}

test "mice that are recalled a second after they were let go keep their jobs, or turn back" {
  var house = settled()
  house.set_staff(300)
  run(edit house, 1)
  (servants, bodies) = (copy house.household.servants, copy house.mice)
  expect bodies.count(body => body.purpose == :leaving) > 1000

  house.set_staff(2400)
  expect counted(house) == 2400 and take_census(house).leaving == 0
  for k, body in house.mice {
    expect house.household.servants[k].job == servants[k].job
      and body.walker.at == bodies[k].walker.at
    expect body.walker.last_stop().x < plan.house_width
    if servants[k].job is not none { expect body == bodies[k] }
  }

  expect house.chronicle.marks.map(mark => (mark.tick, mark.event))
    == [(2400, Event.staff(300)), (2410, :staff(2400))]
}

test "a party that's let go is over at once, and is recalled to the house and not to the seaside" {
  var house = settled()
  house.obey(:vacation(:cooking))
  party = copy house.vacations.trips[0].party
  run(edit house, 60)
  house.set_staff(300)
  expect party.size > 50 and party.all(k => house.household.servants[k].is_let_go)
  expect take_census(house).absences.is_empty() and take_census(house).away == 0

  run(edit house, 40)
  expect party.all(k => house.mice[k].is_out_of_sight())

  house.set_staff(2400)
  run(edit house, 15)
  expect party.all(k => house.mice[k].walker.at.x < plan.house_width)
  expect take_census(house).away == 0
}

test "a recalled mouse answers a bell from the tree, within half a second" {
  var house = settled()
  house.set_staff(300)
  run(edit house, 120)
  gone = those_let_go(house)
  house.set_staff(2400)
  house.run_for(0.5)
  answering = gone.filter(k => house.household.servants[k].job is not none)
  expect answering.size > 300
  expect answering.all(k => (house.mice[k].walker.at - haunts.tree_foot).length() < 50)
}
