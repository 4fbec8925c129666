import ../rules/tolerance { Tolerance }
import ../rules/trades { trade_count }

// Hires a mouse that can bear `level` for each of these trades, and 9000 for the others.
fn hire(edit house: Household, keen_on: [Trade], level: tolerance.Level) {
  var tolerances = [Tolerance(9000); trade_count]
  for trade in keen_on { tolerances[Int(trade)] = Tolerance(level) }
  house.hire(tolerances)
}

fn away(house: Household) -> List<Int> {
  List.filled_by(house.servants.size, k => Int(k)).filter(k => house.servants[k].is_on_vacation)
}

test "the 110 keenest of a trade go, however they were hired" {
  trade = Trade.all[each(0..trade_count)]
  var house = Household(), leave = Vacations()
  for k in 0..120 { hire(edit house, [trade], 3000 - k) }
  leave.send_best(trade, edit house)
  expect away(house) == List.filled_by(110, k => k + 10)
}

test "only specialists go, and only those of that trade" {
  var house = Household(), leave = Vacations()
  hire(edit house, [:beds], 3201)
  hire(edit house, [:beds], 3200)
  hire(edit house, [:laundry], 400)
  leave.send_best(:beds, edit house)
  expect away(house) == [1]
}

test "two parties each stay 90 seconds, and a mouse with both trades goes only with the first" {
  var house = Household(), leave = Vacations()
  hire(edit house, [:dishes], 500)
  hire(edit house, [:dishes, :beds], 500)
  hire(edit house, [:beds], 500)
  leave.send_best(:dishes, edit house)
  leave.go_on_for(30, edit house)
  leave.send_best(:beds, edit house)
  expect leave.trips.map(trip => trip.party) == [[0, 1], [2]]

  leave.go_on_for(59, edit house)
  expect away(house) == [0, 1, 2]
  leave.go_on_for(1, edit house)
  expect away(house) == [2]
  leave.go_on_for(29, edit house)
  expect away(house) == [2]
  leave.go_on_for(1, edit house)
  expect away(house).is_empty() and leave.trips.is_empty()
}

test "a mouse that's let go leaves its party for good, and isn't picked for another" {
  var house = Household(), leave = Vacations()
  hire(edit house, [:dishes], 500)
  hire(edit house, [:dishes, :beds], 600)
  hire(edit house, [:beds], 400)
  leave.send_best(:dishes, edit house)
  house.set_staff(2)
  leave.keep_only_staff(house)
  leave.send_best(:beds, edit house)
  expect leave.trips.map(trip => trip.party) == [[0], [2]] and away(house) == [0, 2]

  house.set_staff(1)
  leave.keep_only_staff(house)
  house.set_staff(3)
  expect leave.trips.map(trip => trip.trade) == [Trade.beds] and away(house) == [2]
}
