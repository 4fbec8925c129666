test "each store, bench and waiting place is in the right room" {
  along = F32(each(0..100)) / 100
  for good in Good.all { expect plan.room_at(at_store(good, along)) == store_of(good) }
  for trade in Trade.all {
    expect plan.room_at(in_workroom(trade, along, along)) == workroom_of(trade)
    expect bench_count(trade) == 0 or plan.room_at(at_bench(trade, along)) == workroom_of(trade)
  }
}

test "every mouse has a bunk of its own in the attic" {
  bunks = List.filled_by(2400, mouse => bunk(mouse, 2400))
  expect bunks.all(at => plan.room_at(at)?.quarters == :attic)
  expect Set.of(bunks.map(at => (at.x.bits(), at.y.bits()))).size == 2400
}

// A mouse's body is nearly 6 wide.
test "a party's towels are well apart, and no two of any parties are in one place" {
  first = each(0..6) * 110
  party = towels[first..first + 110]
  for k, one in party { expect party[..k].all(other => (one - other).length() > 6) }
  expect Set.of(towels.map(at => (at.x.bits(), at.y.bits()))).size == 660
  expect party.all(at => at.x > plan.house_width + 20 and plan.storey_at(at.y) == 4)
}
