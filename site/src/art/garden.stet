// The seaside where mice take their vacations, which is a tray of sand and a saucer of water.
import shading { vec2 }
import ../life/haunts
import ../life/plan
import ./paint { Paint, ivory, leaf, linen, oak, pine, velvet, walnut, water }
import ./sketch { Sketch }

const parasol_paints: [Paint; 3] = [0xe85860, 0x48a8c8, 0xf0c040]

pub fn add_all(edit sketch: Sketch) {
  sketch.origin = haunts.at_seaside(0.5, 1)
  add_tree(edit sketch)
  for picket in -12..=12 { sketch.box(F32(picket) * 8, 37, 4.4, 16, ivory, rounding: 2) }
  sketch.box(0, 43, 196, 2, ivory)

  sketch.box(0, -7, 200, 6, oak)
  sketch.box(0, -2, 200, 39, 0xf0d8a0, taper: 0.94)
  sketch.oval(44, 17, 88, 29, linen)
  sketch.oval(44, 17.5, 78, 23, water)
  sketch.oval(50, 19, 44, 10, 0xa0dcec, finish: :flat)
  for k, canopy in parasol_paints { add_parasol(edit sketch, F32(k) * 33 - 74, canopy) }

  // The porch over the garden door.
  sketch.origin = vec2(plan.house_width + 11, plan.floor_y(plan.ground_storey, 0.8))
  sketch.box(-4, 0, 15, 32, walnut, rounding: 3)
  sketch.box(0, 33, 30, 10, velvet, taper: 0.3, finish: :shingles)
}

fn add_tree(edit sketch: Sketch) {
  sketch.box(50, 36, 13, 90, walnut, taper: 0.5)
  for k in 0..22 {
    around = shading.direction(F32(k) * 2.4) * (F32(22 - k).sqrt() * 9)
    green = if k < 10 { 0x447c48 } else if k < 17 { leaf } else { 0x74a858 }
    sketch.oval(50 + around.x, 140 + around.y * 0.8, 36, 32, green)
  }

  for k in 0..9 {
    around = shading.direction(F32(k) * 2.4 + 1) * (F32(k + 1).sqrt() * 14)
    sketch.oval(50 + around.x, 138 + around.y * 0.8, 5, 5, 0xe04840)
  }
}

fn add_parasol(edit sketch: Sketch, x: F32, canopy: Paint) {
  sketch.box(x, 30, 1, 22, pine)
  sketch.box(x, 49, 30, 9, canopy, taper: 0.05)
  sketch.box(x, 49, 11, 9, linen, taper: 0.05)
}
