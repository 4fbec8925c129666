test "the rooms and the stairwells fill each storey, with no overlap" {
  storey = each(0..storey_count)
  for step in 0..128 {
    x = F32(step) * 10 + 5
    rooms = Room.all.count(room => room.storey == storey and room.left <= x < room.right)
    expect rooms + stairs.count(stair => (stair - x).abs() < stairwell_width / 2) == 1
  }
}

expect room_at(vec2(700, 480)) == Room.kitchen
expect room_at(vec2(330, 480)) is none
expect room_at(vec2(700, -5)) is none
expect Room.kitchen.bell() == Place { storey: 4, x: 755 }

// The household knows a room only by where its bells hang, so a cloth would muffle both.
test "no two rooms' bells hang in the same place" {
  expect Set.of(Room.all.map(room => room.bell())).size == Room.all.size
}
