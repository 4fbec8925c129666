// The furniture of the family's rooms, and the two staircases.
import math { tau }
import shading { Vec2, random, vec2 }
import ../life/layout { Fixture, Layout, table_height, table_row_height }
import ../life/plan { Room }
import ../rules/ringing { storey_count }
import ./paint { Paint, brass, iron, ivory, leaf, linen, oak, pitch, walnut }
import ./rooms
import ./sketch { Sketch }

const book_paints: [Paint; 6] = [0x9a2c3c, 0x2c5470, 0xd8a840, 0x3c7050, 0xe8dcc0, 0x6a4080]

// What stands against the walls, behind the dolls.
pub fn add_backs(edit sketch: Sketch, layout: Layout) {
  for fixture in layout.fixtures {
    sketch.origin = fixture.foot
    match fixture.kind {
      :hearth => add_hearth(edit sketch, fixture.first)
      :bed => add_bed(edit sketch, fixture)
      :dining_table | :banquet_table => add_wall_behind_table(edit sketch, fixture)
      :floor => {}
    }
  }

  for stair in plan.stairs { add_staircase(edit sketch, stair) }
}

// The tables hide the laps of the dolls who sit at them.
pub fn add_tables(edit sketch: Sketch, layout: Layout) {
  for fixture in layout.fixtures {
    if fixture.kind.good != :plate { continue }
    sketch.origin = fixture.foot
    (width, depth) = (fixture.width, F32(fixture.kind.rows) * table_row_height + 1.5)
    (_, _, cloth) = rooms.decor(fixture.room)
    sketch.oval(0, 0, width * 1.15, 9, pitch, finish: :soft)
    scallops = (width / 8).to_int_clamped()
    for k in 0..scallops {
      sketch.oval(((F32(k) + 0.5) / F32(scallops) - 0.5) * width, 2.5, 8, 6, ivory)
    }

    sketch.box(0, 2.5, width, table_height - 2.5, 0xe4d8c0, finish: :flat)
    sketch.box(0, table_height, width, depth, ivory, taper: 1 - 5 / width)
    sketch.box(0, table_height + 0.7, width - 2, depth - 1.4, cloth, taper: 1 - 5 / width)
  }
}

fn add_hearth(edit sketch: Sketch, seed: Size) {
  sketch.box(0, -3, 60, 6, paint.stone, taper: 0.94)
  sketch.box(0, 0, 56, 35, 0xe8e0d4)
  sketch.box(0, 0, 45, 30, 0x40282a, rounding: 5, finish: :bricks)
  sketch.box(0, 0, 45, 2, iron)
  sketch.box(0, 34, 62, 3, ivory)
  if seed % 3 == 0 {
    sketch.oval(0, 46, 24, 17, brass)
    sketch.oval(0, 46, 20, 13, 0xc4dce4)
  } else {
    add_picture(edit sketch, 0, 39, seed)
  }

  for side in 0..2 {
    x = F32(side) * 46 - 23
    sketch.box(x, 37, 3.5, 4, brass, taper: 0.3)
    sketch.box(x, 41, 1.5, 5, linen)
    sketch.oval(x, 47.3, 1.4, 2.6, 0xffd060, finish: :flat)
  }
}

fn add_picture(edit sketch: Sketch, x: F32, y: F32, seed: Size) {
  sketch.box(x, y, 26, 15, brass)
  sketch.box(x, y + 1.8, 22.4, 11.4, 0xa8d0e0, finish: :flat)
  sketch.oval(x + random(seed) * 14 - 7, y + 9.6, 3.6, 3.6, 0xfff0b0, finish: :flat)
  sketch.box(x - 4, y + 1.8, 14, 7, 0x78a070, taper: 0.1, finish: :flat)
  sketch.box(x + 4, y + 1.8, 14, 5, leaf, taper: 0.2, finish: :flat)
}

fn add_window(edit sketch: Sketch, x: F32, y: F32, width: F32, curtains: Paint) {
  sketch.box(x, y, width, 27, ivory)
  sketch.box(x, y + 1.6, width - 3, 23.8, pitch, finish: :glass)
  sketch.box(x, y, 0.9, 27, ivory, finish: :flat)
  sketch.box(x, y + 14, width, 0.9, ivory, finish: :flat)
  for side in 0..2 {
    sketch.box(x + (F32(side) - 0.5) * width, y - 1, 2.4, 28, curtains, taper: 2.4)
  }

  sketch.box(x, y + 25, width + 6, 3.4, curtains, rounding: 1.5)
}

// The beds are piled high with sheets, and there's a pea at the bottom of each.
fn add_bed(edit sketch: Sketch, bed: Fixture) {
  (_, _, curtains) = rooms.decor(bed.room)
  add_window(edit sketch, 0, 23, 24, curtains)
  sketch.oval(0, 0, 54, 8, pitch, finish: :soft)
  sketch.box(0, 3, 38, layout.bedstead_height - 3, oak)
  sketch.oval(6, layout.bedstead_height + 1, 2.2, 2.2, 0x70c040)
  for side in 0..2 {
    (x, height) = (F32(side) * 40 - 20, 44 - F32(side) * 8)
    sketch.box(x, 0, 2.2, height, walnut)
    sketch.oval(x, height + 1, 3.6, 3.6, brass)
  }
}

fn add_wall_behind_table(edit sketch: Sketch, fixture: Fixture) {
  (_, _, curtains) = rooms.decor(fixture.room)
  bays = (fixture.width / 50).to_int_clamped()
  for k in 0..bays {
    x = ((F32(k) + 0.5) / F32(bays) - 0.5) * fixture.width
    if fixture.room == :library {
      add_bookcase(edit sketch, x, k)
    } else if k % 2 == 0 {
      add_window(edit sketch, x, 26, 26, curtains)
    } else {
      add_picture(edit sketch, x, 34, fixture.first + k)
    }
  }
}

fn add_bookcase(edit sketch: Sketch, x: F32, seed: Int) {
  sketch.box(x, 8, 46, 48, walnut)
  for shelf in 0..3 {
    y = 24 + F32(shelf) * 10.4
    sketch.box(x, y, 42, 9, 0x2c1c14, finish: :flat)
    for book in 0..15 {
      luck = random(seed * 100 + shelf * 20 + book)
      binding = book_paints[(luck * 60).to_int_clamped(0, 59) % book_paints.size]
      sketch.box(x - 19 + F32(book) * 2.7, y, 2.6, 6 + luck * 2.6, binding)
    }
  }
}

// Each step is a plank from the pole out to the mice's path. They're added from the bottom up, so
// that each covers the one below.
fn add_staircase(edit sketch: Sketch, stair: F32) {
  steps_per_turn = 26
  sketch.origin =
    vec2(stair, plan.floor_y(storey_count - 1, plan.landing_depth) - plan.stair_radius.y)
  sketch.box(0, -2, 4, plan.storey_height * F32(storey_count - 1) + 30, walnut)
  sketch.oval(0, plan.storey_height * F32(storey_count - 1) + 30, 7, 7, brass)
  for step in 1..steps_per_turn * (storey_count - 1) {
    turns = F32(step) / F32(steps_per_turn)
    outward = vec2((turns * tau).sin(), -(turns * tau).cos()) * plan.stair_radius
    center = vec2(0, turns * plan.storey_height - 1.5)
    wood = if outward.y < 0 { oak } else { walnut }
    sketch.line(center + outward * 0.12, center + outward * 1.34, 4.6, wood, finish: :inked)
  }
}
