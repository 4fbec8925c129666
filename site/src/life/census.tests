import ./world { mouse_count }

test "the census counts every mouse, every waiting chore and every plate once" {
  var house = World(1)
  house.run_for(F32(each(0, 30, 100)))
  house.obey(:vacation(:dishes))
  house.run_for(10)
  census = take_census(house)
  specialists = census.trades.sum(count => count.specialists)
  expect specialists + census.learners + census.reserve + census.away == mouse_count
  expect census.goods.map(count => count.stored + count.in_rooms + count.carried) == [900, 600, 800]
  for count in census.trades {
    waiting = house.house.spots.filter(spot => spot.is_neglected() and spot.trade() == count.trade)
    expect count.waiting == waiting.size
    expect count.loudness == (waiting.map(spot => spot.loudness).max() else 0)
  }
}
