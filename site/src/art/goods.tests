test "every plate, sheet and lump is drawn once, unless a mouse is carrying it" {
  var world = World(1), picture = Sketch {}
  world.run_for(70)
  add_all(edit picture, world)

  // A plate on a table takes a second shape, for what's on it.
  laid = world.house.spots.count(spot => spot.holds(:plate))
  carried = Good.all.sum(good => world.house.servants.count(servant => servant.carries(good)))
  expect carried > 200 and picture.shapes.size - laid + carried == 900 + 600 + 800
}
