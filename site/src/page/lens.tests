test "what's under the pointer stays there through a zoom and a drag" {
  var lens = Lens()
  lens.resize(1280, 640)
  held = lens.to_house(vec2(500, 300))
  lens.follow(Motion { x: 500, y: 300, scale: 4 })
  lens.follow(Motion { x: 560, y: 280, dx: 60, dy: -20 })
  expect lens.zoom == 4 and (lens.to_window(held) - vec2(560, 280)).length() < 0.01
}

test "the house can't be dragged or zoomed out of sight" (moves: List<(i16, i16, u8)>) {
  var lens = Lens()
  lens.resize(1280, 640)
  for (dx, dy, scale) in moves {
    lens.follow(Motion { x: 100, y: 100, dx: F64(dx), dy: F64(dy), scale: F64(scale) / 64 })
    off_center = (lens.center - scene_center).abs()
    expect 1 <= lens.zoom <= closest_zoom
    expect off_center.x < scene_size.x / 2 and off_center.y < scene_size.y / 2
  }
}

test "an upright window starts with the house filling its height" {
  var lens = Lens()
  lens.resize(390, 600)
  expect lens.camera().size.y.is_near(scene_size.y, 0.1)
}

// Enter acts on the middle of the window, so that has to go wherever a pointer can.
test "the middle of an upright window can be moved down to the cellar's floor" {
  var lens = Lens()
  lens.resize(600, 900)
  lens.follow(Motion { x: 300, y: 450, scale: 100 })
  lens.follow(Motion { x: 300, y: 450, dy: -10_000 })
  expect lens.to_house(vec2(300, 450)).y > plan.floor_y(5, 1)
}

// Mice go anywhere from the attic's rafters to the cellar's floor, and to the end of the garden.
fn somewhere(along: u8, down: u8) -> Vec2 {
  vec2(plan.house_width + plan.garden_width, plan.house_height) * vec2(F32(along), F32(down)) / 255
}

test "in any window, the middle can be dragged to any mouse, and stays on one that's followed" (
  width: u8,
  height: u8,
  along: u8,
  down: u8,
) {
  (size, mouse) = (vec2(F32(width), F32(height)) * 12 + 150, somewhere(along, down))
  var dragged = Lens(), following = Lens()
  dragged.resize(size.x, size.y)
  dragged.follow(Motion { x: 0, y: 0, scale: 100 })
  gap = (size / 2 - dragged.to_window(mouse)).to_f64()
  dragged.follow(Motion { x: 0, y: 0, dx: gap.x, dy: gap.y })
  expect (dragged.to_window(mouse) - size / 2).length() < 1

  following.resize(size.x, size.y)
  following.glide_to(mouse, following_zoom, 100)
  expect (following.to_window(mouse) - size / 2).length() < 1
}
