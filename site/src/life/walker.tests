import ./plan { Room }

// Somewhere in a room, from high on its furniture to the front of its floor.
fn point_in(room: Room, along: u8, forward: u8) -> Vec2 {
  room.on_floor(10 + F32(along) / 255 * (room.width() - 20), F32(forward) / 128 - 1)
}

fn is_in_stairwell(at: Vec2) -> Bool {
  plan.stairs.any(stair => (at.x - stair).abs() < plan.stairwell_width / 2)
}

// Checks each step: the mouse doesn't jump, and changes storey only on the stairs.
fn walk_for(edit walker: Walker, steps: Size) {
  for _ in 0..steps {
    before = walker.at
    walker.walk(0.05, 80)
    expect (walker.at - before).length() < 4.01
    expect storey_at(walker.at.y) == storey_at(before.y) or is_in_stairwell(walker.at)
  }
}

test "a mouse gets anywhere by the stairs, even if it's called elsewhere on the way" (
  rooms: [Room; 3],
  along: u8,
  forward: u8,
  steps_before_call: u8,
) {
  var walker = Walker(point_in(rooms[0], along, forward), F32(along) / 128 - 1)
  walker.then_go_to(point_in(rooms[1], forward, along))
  walk_for(edit walker, steps_before_call)

  goal = point_in(rooms[2], along, along)
  walker.start_afresh()
  walker.then_go_to(goal)
  walk_for(edit walker, 700)
  expect walker.has_finished() and walker.at == goal
}

test "a mouse stands still for its pause, and then goes on" {
  (bench, door) = (Room.kitchen.on_floor(40, 0.5), Room.kitchen.on_floor(60, 0.5))
  var walker = Walker(Room.kitchen.on_floor(20, 0.5), 0)
  walker.then_go_to(bench, pause: 2)
  walker.then_go_to(door)
  walk_for(edit walker, 40)
  expect walker.at == bench and walker.pauses_made == 1 and not walker.has_finished()

  walk_for(edit walker, 20)
  expect walker.at == door and walker.has_finished()
}

expect best_stair(100, 500) == 330 and best_stair(1200, 500) == 950
