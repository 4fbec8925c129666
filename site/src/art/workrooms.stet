// The servants' side of the house, which is fitted out with teacups, thimbles and matchboxes.
import shading { random, vec2 }
import ../life/haunts { bench_height, bench_width, shelf_count, shelf_spacing }
import ../life/plan { Room }
import ../rules/trades { Trade }
import ./paint { Paint, brass, copper, iron, ivory, linen, oak, pine, pitch, velvet, walnut, water }
import ./sketch { Sketch }

pub const store_shelves = 4
pub const store_shelf_spacing: F32 = 12.4

const china_paints: [Paint; 3] = [0x4870c0, 0xd06880, 0x50a080]
const matchbox_paints: [Paint; 4] = [0xa88838, 0x405880, 0x8c4038, 0x987850]

pub fn add_all(edit sketch: Sketch) {
  for room in Room.all {
    if room.quarters == :attic { add_bunks(edit sketch, room) }
  }

  add_shelves(edit sketch, :pantry)
  add_shelves(edit sketch, :linen_room)
  add_coal_bunker(edit sketch)
  for trade in Trade.all {
    for k in 0..haunts.bench_count(trade) {
      sketch.origin = haunts.bench_foot(trade, k)
      sketch.oval(0, 0, bench_width * 1.4, 9, pitch, finish: :soft)
      match trade {
        :cooking => add_range(edit sketch)
        :dishes => add_teacup(edit sketch, china_paints[k % china_paints.size])
        :laundry => add_thimble(edit sketch)
        else => add_blacking_pot(edit sketch)
      }
    }
  }

  add_washing_line(edit sketch)
}

fn add_bunks(edit sketch: Sketch, room: Room) {
  sketch.origin = room.on_floor(14, 0)
  width = room.width() - 28
  boxes = (width / 22).to_int_clamped()
  for shelf in 0..shelf_count {
    for k in 0..boxes {
      label = (random(shelf * 50 + k) * 4).to_int_clamped(0, 3)
      (x, y) = ((F32(k) + 0.5) / F32(boxes) * width, F32(shelf) * shelf_spacing - 1)
      sketch.box(x, y, width / F32(boxes) - 0.4, 2.6, matchbox_paints[label])
    }
  }

  for post in 0..=boxes by 4 {
    sketch.box(F32(post) / F32(boxes) * width, -1, 1.8, 55, walnut)
  }
}

fn add_shelves(edit sketch: Sketch, room: Room) {
  sketch.origin = room.on_floor(room.width() / 2, 0.04)
  width = room.width() - 34
  sketch.box(0, 0, width + 5, F32(store_shelves) * store_shelf_spacing + 3, oak)
  for shelf in 0..store_shelves {
    sketch.box(0, F32(shelf) * store_shelf_spacing + 2, width, 10.8, 0x3c281c)
  }
}

fn add_coal_bunker(edit sketch: Sketch) {
  sketch.origin = Room.coal_cellar.on_floor(Room.coal_cellar.width() / 2, 0.04)
  for plank in 0..7 { sketch.box(0, F32(plank) * 6, 226, 6, pine) }
  for side in 0..2 { sketch.box(F32(side) * 228 - 114, -2, 4, 48, oak) }
  sketch.line(vec2(96, 52), vec2(66, 36), 7, iron, finish: :inked)
}

fn add_range(edit sketch: Sketch) {
  sketch.box(12, bench_height, 5, 40, iron)
  sketch.box(0, 0, bench_width, bench_height - 1, iron)
  sketch.box(0, bench_height - 2, bench_width + 3, 2.4, 0x585460)
  for side in 0..2 {
    x = F32(side) * 19 - 9.5
    sketch.box(x, 3, 15, 11, brass, rounding: 1.5)
    sketch.box(x, 4.2, 12.6, 8.6, 0xff7c28, rounding: 1, finish: :flat)
    for bar in -1..=1 { sketch.box(x + F32(bar) * 3.2, 4, 1, 9, iron, finish: :flat) }
  }

  for pan in 0..2 {
    (x, size) = (F32(pan) * 12 - 14, 10 - F32(pan) * 2.5)
    sketch.line(vec2(x, 42), vec2(x, 51), 1.2, iron)
    sketch.oval(x, 41, size, size, copper)
  }
}

fn add_teacup(edit sketch: Sketch, pattern: Paint) {
  sketch.line(vec2(-4, 58), vec2(-4, 38), 2.4, copper, finish: :inked)
  sketch.box(-2, 35, 8, 3.4, brass, rounding: 1.5)
  sketch.box(0.5, bench_height, 1, 15, water, finish: :flat)
  sketch.oval(0, 1, bench_width + 6, 7, linen)
  sketch.oval(20, 12, 11, 12, linen)
  sketch.oval(20.5, 12, 6, 7, 0x80989c, finish: :flat)
  sketch.box(0, 1, 28, bench_height - 1, linen, rounding: 6, taper: 1.4)
  sketch.box(0, 11, 33.5, 3.4, pattern, taper: 1.05, finish: :flat)
  add_brim(edit sketch, linen, water)
}

fn add_thimble(edit sketch: Sketch) {
  sketch.box(0, 0, 31, bench_height, 0xb8bcc8, rounding: 3, taper: 1.25)
  for row in 0..3 {
    for k in -3..=3 {
      sketch.oval(F32(k) * (4 + F32(row) * 0.3), 4 + F32(row) * 4, 2, 2, 0x787c8c, finish: :flat)
    }
  }

  add_brim(edit sketch, 0xd8dce4, 0xb8d8f4)
}

// It's a dollhouse, so nothing really burns. A gray lump is blacked here, and is as good as new.
fn add_blacking_pot(edit sketch: Sketch) {
  sketch.box(0, 0, bench_width + 2, bench_height - 2, 0x283048, rounding: 4)
  sketch.box(0, 4, 24, 9, ivory)
  sketch.box(0, 7.4, 17, 2, velvet, finish: :flat)
  sketch.line(vec2(4, bench_height), vec2(17, 48), 2, velvet, finish: :inked)
  add_brim(edit sketch, 0x586488, pitch)
}

fn add_brim(edit sketch: Sketch, rim: Paint, contents: Paint) {
  sketch.oval(0, bench_height, bench_width, 8, rim)
  sketch.oval(0, bench_height, bench_width - 4, 5.4, contents)
}

fn add_washing_line(edit sketch: Sketch) {
  sketch.origin = Room.laundry.on_floor(Room.laundry.width() / 2, 0)
  for k in -8..8 {
    (x, next_x) = (F32(k) * 15.4, F32(k + 1) * 15.4)
    (y, next_y) = (44 + x * x / 1900, 44 + next_x * next_x / 1900)
    sketch.line(vec2(x, y), vec2(next_x, next_y), 0.5, walnut)
    if k % 3 != 0 { sketch.box(x, y - 8, 5, 8, ivory, rounding: 1, taper: 0.7) }
  }
}
