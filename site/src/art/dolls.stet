// The family, who are wooden peg dolls. They smile while they have what they want.
import shading { random, vec2 }
import ../life/layout { Fixture, bedstead_height, sheet_thickness, table_height, table_row_height }
import ../life/world { World }
import ./paint { Paint, brass, linen, pitch }
import ./sketch { Sketch }

const seat_spacing: F32 = 24
const woods: [Paint; 3] = [0xf4d4b0, 0xd8a478, 0x9c6844]
const hair_paints: [Paint; 5] = [0x4c2c1c, 0xe0b050, 0xb04c28, 0x282028, 0xd8d8dc]
const clothes: [Paint; 7] = [0xd84858, 0x3878b8, 0xe8b838, 0x489868, 0x9860b8, 0xf0ece0, 0x30304c]

pub fn add_all(edit sketch: Sketch, world: World, time: F32) {
  for fixture in world.layout.fixtures {
    match fixture.kind {
      :dining_table => add_diners(edit sketch, world, fixture, time)
      :banquet_table if world.banquet.gaiety > 0 => add_diners(edit sketch, world, fixture, time)
      :bed => add_sleeper(edit sketch, world, fixture, time)
      else => {}
    }
  }
}

fn add_diners(edit sketch: Sketch, world: World, table: Fixture, time: F32) {
  seats = (table.width / seat_spacing).to_int_clamped(1, 99)
  is_fed = world.count_in(table, :fresh) >= seats * 2
  top = table_height + F32(table.kind.rows) * table_row_height
  present = if table.kind == :banquet_table {
    world.banquet.gaiety * F32(seats)
  } else {
    F32(seats)
  }

  for seat in 0..present.to_int_clamped() {
    who = table.first + seat

    // A fed doll nods over its dinner, and a hungry one bounces in its seat.
    beat = time * (if is_fed { 3 } else { 9 }) + random(who) * 9
    x = ((F32(seat) + 0.5) / F32(seats) - 0.5) * (table.width - 8)
    sketch.origin = table.foot + vec2(x, -top)
    sketch.box(0, -4, 15, 17, paint.walnut, rounding: 3)
    sketch.origin += vec2(0, if is_fed { beat.sin() * 0.5 } else { -beat.sin().abs() * 2 })
    sketch.box(0, -5, 13, 14, clothes[who * 3 % clothes.size], rounding: 3.5, taper: 0.7)
    sketch.oval(0, 8.2, 6, 2.4, linen)
    add_head(edit sketch, 0, 13, who, is_fed)
  }
}

fn add_sleeper(edit sketch: Sketch, world: World, bed: Fixture, time: F32) {
  clean = world.count_in(bed, :fresh)
  pile = F32(clean + world.count_in(bed, :used)) * sheet_thickness
  (who, is_snug) = (bed.first / 20, clean >= 4)
  toss = if is_snug { (time * 1.5 + F32(who)).sin() * 0.3 } else { (time * 8 + F32(who)).sin() }
  sketch.origin = bed.foot - vec2(0, bedstead_height + pile)
  sketch.oval(-13, 2.4, 12, 6, linen)
  sketch.box(5, 0, 27, 7 + toss, clothes[who % clothes.size], rounding: 3.4, taper: 0.9)
  sketch.box(-6, 0, 4, 7.2 + toss, linen, rounding: 1.6)
  add_head(edit sketch, -12, 6.5, who, is_snug)
}

fn add_head(edit sketch: Sketch, x: F32, y: F32, who: Size, is_content: Bool) {
  (hair, wood) = (hair_paints[who % hair_paints.size], woods[who / 2 % woods.size])
  if who % 3 == 0 { sketch.oval(x, y + 5.6, 5, 4.4, hair) }
  sketch.oval(x, y + 0.8, 10.6, 10, hair)
  sketch.oval(x, y - 0.6, 8.8, 8, wood)
  if who % 11 == 4 { sketch.box(x, y + 4.6, 5, 3.2, brass, taper: 1.4) }
  for side in 0..2 {
    outward = F32(side) * 2 - 1
    sketch.oval(x + outward * 1.7, y, 1, if is_content { 0.5 } else { 1.3 }, pitch, finish: :flat)
    sketch.oval(x + outward * 2.7, y - 1.6, 1.7, 1.2, 0xe88078, finish: :flat)
  }

  sketch.oval(x, y - 2.5, 1.9, if is_content { 1.4 } else { 2.2 }, 0x802830, finish: :flat)
  if is_content { sketch.oval(x, y - 1.9, 2.4, 1.2, wood, finish: :flat) }
}
