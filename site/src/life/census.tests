import ../rules/servant { Servant }
import ./staff { mouse_count }

test "the census counts every mouse, every waiting chore and every plate once" {
  var world = World(1)
  world.run_for(F32(each(0, 30, 100)))
  world.obey(:vacation(:dishes))
  world.run_for(10)
  census = take_census(world)
  specialists = census.trades.sum(count => count.specialists)
  expect specialists + census.learners + census.reserve + census.away == mouse_count
  expect census.goods.map(count => count.stored + count.in_rooms + count.carried) == [900, 600, 800]
  for count in census.trades {
    waiting =
      world.household.spots.filter(spot => spot.is_neglected() and spot.trade() == count.trade)
    expect count.waiting == waiting.size
    expect count.loudness == (waiting.map(spot => spot.loudness).max() else 0)
  }
}

test "each of the census's figures is the one that the household bears out" {
  var world = World(1)
  world.run_for(100)
  world.obey(:vacation(:dishes))
  world.run_for(40)
  (census, servants) = (take_census(world), world.household.servants)
  expect census.away == servants.count(servant => servant.is_on_vacation) and census.away > 50
  expect census.absences.map(away => (away.trade, away.party_size)) == [(Trade.dishes, census.away)]

  // A mouse takes stock twice a second, so one that's within 95 of a borderline may be either side.
  at_home = servants.filter(servant => not servant.is_on_vacation)
  for count in census.trades {
    surely = at_home.count(servant => is_of_trade(servant, count.trade, -95))
    expect surely
      <= count.specialists
      <= at_home.count(servant => is_of_trade(servant, count.trade, 95))
  }

  working = servants.filter(servant => servant.job is not none)
  surely_learning =
    working.count(servant => servant.tolerances.all(each_trade => each_trade.level > 3295))
  perhaps_learning =
    working.count(servant => servant.tolerances.all(each_trade => each_trade.level > 3105))
  expect 0 < surely_learning <= census.learners <= perhaps_learning

  for count in census.goods {
    expect count.stored == world.household.in_store(count.good)
    expect count.carried == servants.count(servant => servant.carries(count.good))
  }
}

fn is_of_trade(servant: Servant, trade: Trade, slack: Int) -> Bool {
  level = servant.tolerance(trade) - slack
  level <= 3200 and Trade.all.all(other => other == trade or level <= servant.tolerance(other))
}
