import ./staff { mouse_count }

test "every spot is inside its own room" {
  expect Layout().sites.all(site => plan.room_at(site.at) == site.room)
  expect Layout().sites.all(site => plan.room_at(site.foothold) == site.room)
}

// If the store is empty, then, some mouse is on its way back there with one.
test "the house owns enough to fill every table, bed and grate at once" {
  good = each(Good.plate, Good.sheet, Good.coal)
  spots = Layout().fixtures.filter(f => f.kind.good == good).sum(f => f.end - f.first)
  expect 300 < spots <= good.supply
}

// Soot is never lost, so there's some left to spill for as long as any patch of floor is bare.
test "the house owns enough soot to cover every floor while every mouse is carrying some" {
  patches = Layout().empty_household().spots.count(spot => spot.good == :soot)
  expect patches + mouse_count <= Good.soot.supply
}

test "no two pieces of furniture overlap" {
  furniture = Layout().fixtures.filter(fixture => fixture.kind != :floor)
  for k, one in furniture {
    for other in furniture[..k] {
      gap = (one.foot.x - other.foot.x).abs() - (one.width + other.width) / 2
      expect one.room != other.room or gap > 0
    }
  }
}

test "each spot is for its own fixture's good, and rings its own room's bell" {
  layout = Layout()
  household = layout.empty_household()
  expect household.spots.size == layout.sites.size
  expect layout.fixtures.sum(fixture => fixture.end - fixture.first) == layout.sites.size
  for fixture in layout.fixtures {
    for at in fixture.first..fixture.end {
      (spot, room) = (household.spots[at], layout.sites[at].room)
      expect room == fixture.room and spot.good == fixture.kind.good
      expect spot.bell.storey == room.storey and F32(spot.bell.x) == (room.left + room.right) / 2
      expect spot.is_urgent
        == (spot.good == :soot or (room == :banquet_hall and spot.good == :plate))
    }
  }
}
