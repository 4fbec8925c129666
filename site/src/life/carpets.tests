import shading { vec2 }
import ./plan { Room }

test "a carpet wears where it's trodden and nowhere else, and is slowly mended" {
  var carpets = Carpets()
  path = vec2(402, floor_y(2, 0.5))
  for _ in 0..100 { carpets.tread(path) }
  expect steps_at(carpets.steps, path) > 99
  for offset in [vec2(8, 0), vec2(0, 4), vec2(0, plan.storey_height)] {
    expect steps_at(carpets.steps, path + offset) == 0
  }

  for _ in 0..230 { carpets.mend() }
  expect 49 < steps_at(carpets.steps, path) < 51
}

test "climbing the furniture and going outdoors wear no carpet" {
  var carpets = Carpets()
  carpets.tread(Room.library.on_floor(50, -0.3))
  carpets.tread(vec2(house_width + 30, floor_y(4, 0.5)))
  expect carpets.steps.all(steps => steps == 0)
}
