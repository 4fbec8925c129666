// The outside of the house, and the cut edges of its walls and floors.
import shading { Vec2, vec2 }
import ../life/plan { Room, house_height, house_width, joist_height, stairs }
import ../rules/ringing { storey_count }
import ./paint { brass, brick, iron, ivory, pine, pitch, slate, stone, velvet, walnut }
import ./sketch { Sketch }

// The tops of the chimney pots.
pub const chimneys: [Vec2; 4] = [vec2(70, -74), vec2(450, -88), vec2(830, -88), vec2(1210, -74)]
pub const clock_at = vec2(house_width / 2, -40)

pub fn add_shell(edit sketch: Sketch) {
  for pot in chimneys { add_chimney(edit sketch, pot) }
  add_roof(edit sketch, 145, 320, 44, 2)
  add_roof(edit sketch, 1135, 320, 44, 2)
  add_roof(edit sketch, 640, 570, 58, 4)
  for stair in stairs { add_turret(edit sketch, stair) }
  add_clock_tower(edit sketch)

  sketch.origin = vec2(house_width / 2, house_height)
  sketch.box(0, -10, house_width + 44, 16, stone, finish: :bricks)
  sketch.box(0, 0, house_width + 22, house_height, brick, finish: :bricks)
  sketch.box(0, house_height - 1, house_width + 38, 6, ivory)
}

fn add_chimney(edit sketch: Sketch, pot: Vec2) {
  sketch.origin = pot
  for side in 0..2 {
    sketch.box(F32(side) * 10 - 5, -10, 7, 10, paint.copper, taper: 0.8)
  }

  sketch.box(0, -50, 22, 40, brick, finish: :bricks)
  sketch.box(0, -13, 26, 4, stone)
}

fn add_roof(edit sketch: Sketch, middle: F32, width: F32, height: F32, dormers: Size) {
  sketch.origin = vec2(middle, 0)
  sketch.box(0, 0, width, height, slate, taper: 1 - 56 / width, finish: :shingles)
  sketch.box(0, height - 1, width - 50, 3.5, ivory)
  for k in 0..dormers {
    x = (F32(k) + 0.5 - F32(dormers) / 2) * 124
    sketch.box(x, 6, 24, 21, ivory)
    sketch.box(x, 9, 16, 16, pitch, rounding: 3, finish: :glass)
    sketch.box(x, 9, 1.2, 16, ivory, finish: :flat)
    sketch.box(x, 26, 32, 11, velvet, taper: 0)
  }
}

fn add_turret(edit sketch: Sketch, middle: F32) {
  sketch.origin = vec2(middle, 0)
  sketch.box(0, 0, 84, 38, brick, finish: :bricks)
  sketch.oval(0, 20, 22, 22, ivory)
  sketch.oval(0, 20, 16, 16, pitch, finish: :glass)
  sketch.box(0, 94, 1.4, 22, iron)
  sketch.box(8, 108, 15, 7, velvet)
  sketch.box(0, 39, 98, 62, 0x4f9088, taper: 0, finish: :shingles)
  sketch.box(0, 36, 100, 4, ivory)
}

fn add_clock_tower(edit sketch: Sketch) {
  sketch.origin = vec2(clock_at.x, 0)
  sketch.box(0, 0, 72, 68, brick, finish: :bricks)
  sketch.box(0, 68, 50, 32, ivory)
  sketch.box(0, 66, 34, 30, walnut, rounding: 11)
  sketch.box(0, 65, 82, 5, ivory)
  sketch.box(0, 99, 64, 22, 0x4f9088, taper: 0, finish: :shingles)
  sketch.oval(0, 123, 5, 5, brass)

  sketch.origin = clock_at
  sketch.oval(0, 0, 42, 42, brass)
  sketch.oval(0, 0, 36, 36, ivory)
  for hour in 0..12 {
    outward = shading.direction(F32(hour) * 0.5236)
    sketch.line(outward * 13.5, outward * 15.5, 1, iron)
  }
}

// These are drawn over the mice, which pass behind them on their way through the doors.
pub fn add_cut_edges(edit sketch: Sketch) {
  for room in Room.all {
    sketch.origin = room.on_floor(0, 1)
    for side in 0..2 {
      sketch.box(F32(side) * room.width(), 0, 4, plan.storey_height - joist_height, ivory)
    }

    sketch.box(room.width() / 2, -joist_height, room.width() + 4, joist_height, ivory)
  }
}
