import ../rules/tolerance { Tolerance }
import ../rules/trades { trade_count }

// Hires a mouse that can bear `level` for each of these trades, and 9000 for the others.
fn hire(edit household: Household, keen_on: [Trade], level: tolerance.Level) {
  var tolerances = [Tolerance(9000); trade_count]
  for trade in keen_on { tolerances[Int(trade)] = Tolerance(level) }
  household.hire(tolerances)
}

fn away(household: Household) -> List<Int> {
  List
    .filled_by(household.servants.size, k => Int(k))
    .filter(k => household.servants[k].is_on_vacation)
}

test "the 110 keenest of a trade go, however they were hired" {
  trade = Trade.all[each(0..trade_count)]
  var household = Household(), vacations = Vacations()
  for k in 0..120 { hire(edit household, [trade], 3000 - k) }
  expect vacations.send_best(trade, edit household)
  expect away(household) == List.filled_by(110, k => k + 10)
}

test "only specialists go, and only those of that trade" {
  var household = Household(), vacations = Vacations()
  hire(edit household, [:beds], 3201)
  hire(edit household, [:beds], 3200)
  hire(edit household, [:laundry], 400)
  expect vacations.send_best(:beds, edit household)
  expect away(household) == [1]
}

test "two parties each stay 90 seconds, and a mouse with both trades goes only with the first" {
  var household = Household(), vacations = Vacations()
  hire(edit household, [:dishes], 500)
  hire(edit household, [:dishes, :beds], 500)
  hire(edit household, [:beds], 500)
  expect vacations.send_best(:dishes, edit household)
  vacations.go_on_for(30, edit household)
  expect vacations.send_best(:beds, edit household)
  expect vacations.trips.map(trip => trip.party) == [[0, 1], [2]]

  vacations.go_on_for(59, edit household)
  expect away(household) == [0, 1, 2]
  vacations.go_on_for(1, edit household)
  expect away(household) == [2]
  vacations.go_on_for(29, edit household)
  expect away(household) == [2]
  vacations.go_on_for(1, edit household)
  expect away(household).is_empty() and vacations.trips.is_empty()
}

test "a mouse that's let go leaves its party for good, and isn't picked for another" {
  var household = Household(), vacations = Vacations()
  hire(edit household, [:dishes], 500)
  hire(edit household, [:dishes, :beds], 600)
  hire(edit household, [:beds], 400)
  expect vacations.send_best(:dishes, edit household)
  household.set_staff(2)
  vacations.keep_only_staff(household)
  expect vacations.send_best(:beds, edit household)
  expect vacations.trips.map(trip => trip.party) == [[0], [2]] and away(household) == [0, 2]

  household.set_staff(1)
  vacations.keep_only_staff(household)
  household.set_staff(3)
  expect vacations.trips.map(trip => trip.trade) == [Trade.beds] and away(household) == [2]
}
