// The staff and the practice switch, tried on the house that every visit has.
import ../rules/trades { Trade }
import ./census { take_census }
import ./world { World }

// It's four minutes into the first day, and nothing has been touched.
pub fn settled() -> World {
  var house = World(1)
  run(edit house, 240)
  house
}

// Goes by whole ticks, so that no rounding builds up.
pub fn run(edit house: World, seconds: Int) {
  for _ in 0..seconds * 10 { house.run_for(0.1) }
}

test "without practice the trades die out, and with it they come back" {
  var house = settled()
  house.set_practice(false)
  run(edit house, 40)
  expect take_census(house).trades.all(count => count.specialists == 0)

  run(edit house, 81)
  expect house.house.servants.map(servant => servant.tolerances)
    == World(1).house.servants.map(servant => servant.tolerances)

  run(edit house, 59)
  house.set_practice(true)
  run(edit house, 180)
  expect take_census(house).trades.all(count => count.specialists > 0)
}
