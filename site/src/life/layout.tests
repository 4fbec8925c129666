test "every spot is inside its own room" {
  expect Layout().sites.all(site => plan.room_at(site.at) == site.room)
  expect Layout().sites.all(site => plan.room_at(site.foothold) == site.room)
}

// If the store is empty, then, some mouse is on its way back there with one.
test "the house owns enough to fill every table, bed and grate at once" {
  good = each(Good.plate, Good.sheet, Good.coal)
  spots = Layout().fixtures.filter(f => f.kind.good == good).sum(f => f.end - f.first)
  expect 300 < spots <= good.supply
}

test "no two pieces of furniture overlap" {
  furniture = Layout().fixtures.filter(fixture => fixture.kind != :floor)
  for k, one in furniture {
    for other in furniture[..k] {
      gap = (one.foot.x - other.foot.x).abs() - (one.width + other.width) / 2
      expect one.room != other.room or gap > 0
    }
  }
}
