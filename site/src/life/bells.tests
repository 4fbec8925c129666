import ../rules/helpers { ring_for }
import ../rules/tolerance { Tolerance }

// A house whose one mouse minds the coal bells far more than the others.
fn household_with_stoker(layout: Layout) -> Household {
  var household = layout.empty_household(), tolerances = [Tolerance(5000); trade_count]
  tolerances[Int(Trade.stoking)] = Tolerance(500)
  household.hire(tolerances)
  household
}

test "a bell rings as hard as its oldest chore, and then as hard as the next" {
  layout = Layout()
  var household = household_with_stoker(layout), bells = Bells()
  grate = layout.find(:library, :hearth).first
  household.ask_for(grate)
  ring_for(edit household, 20)
  household.ask_for(grate + 1)
  ring_for(edit household, 10)
  bells.gather(household, layout)
  expect bells.loudness(:library, :stoking) == 1350
  expect bells.all.count(bell => bell.loudness > 0) == 1

  expect bells.call(edit household, 0, Room.library.bell())
  expect household.servants[0].has_claimed(grate) and bells.loudness(:library, :stoking) == 450
}

test "a mouse answers the bell that bothers it most, which needn't be the loudest" {
  layout = Layout()
  var household = household_with_stoker(layout), bells = Bells()
  near_grate = layout.find(:nursery, :hearth).first
  household.ask_for(layout.find(:nursery, :bed).first)
  ring_for(edit household, 70)
  household.ask_for(layout.find(:front_parlor, :hearth).first)
  household.ask_for(near_grate)
  ring_for(edit household, 60)
  bells.gather(household, layout)
  expect bells.loudness(:nursery, :beds) == 5850
  expect bells.call(edit household, 0, Room.nursery.bell())
    and household.servants[0].has_claimed(near_grate)
}
