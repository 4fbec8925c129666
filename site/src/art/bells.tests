test "every chore in the house has a bell that's drawn" {
  house = Layout()
  expect trades_in(house, :nursery) == [Trade.beds, :laundry, :stoking, :sweeping]
  expect trades_in(house, :library) == [Trade.cooking, :dishes, :stoking, :sweeping]
  expect trades_in(house, :kitchen) == [Trade.sweeping]
}

test "a bell is drawn ringing only if it has chores waiting" {
  var world = World(1)
  expect sprites(world).all(bell => bell.clamor == 0)

  world.run_for(15)
  waiting = world.bells.all.count(bell => not bell.chores.is_empty())
  expect waiting > 30 and sprites(world).count(bell => bell.clamor > 0) == waiting
}
