// The seaside where mice take their vacations, which is a tray of sand and a saucer of water, and
// the tree where they live when they've been let go.
import shading { random, vec2 }
import ../life/haunts { path_width, pool_center, pool_size, seaside_front, tree_foot }
import ../life/plan
import ./paint { Paint, ivory, leaf, linen, oak, pine, pitch, velvet, walnut, water }
import ./sketch { Sketch }

const parasol_paints: [Paint; 3] = [0xe85860, 0x48a8c8, 0xf0c040]

pub fn add_all(edit sketch: Sketch) {
  add_tree(edit sketch)
  sketch.origin = vec2(plan.house_width + 112, seaside_front)
  depth = seaside_front - tree_foot.y
  for picket in -11..=11 {
    x = F32(picket) * 8
    if (sketch.origin.x + x - tree_foot.x).abs() < 15 { continue }
    sketch.box(x, depth - 1, 4.4, 14, ivory, rounding: 2)
    sketch.box(x, depth + 4, 8, 2, ivory, finish: :flat)
  }

  sketch.box(0, -7, 202, 6, oak)
  sketch.box(0, -2, 202, depth + 2, 0xf0d8a0, rounding: 4, taper: 0.94)
  for k in 0..36 {
    (x, y) = (random(k) * 170 - 85, (F32(k) + 1) / 38 * depth)
    sketch.oval(x, y, 16, 1.6, 0xe0c488, finish: :flat)
  }

  for k, canopy in parasol_paints {
    add_parasol(edit sketch, F32(k) * 36 - 70, depth - 6, canopy)
  }

  sketch.origin = vec2(tree_foot.x, seaside_front)
  for plank in 0..15 {
    sketch.box(0, F32(plank) * depth / 15, path_width, 4.8, pine)
  }

  sketch.origin = pool_center
  sketch.oval(0, -0.5, pool_size.x + 10, pool_size.y + 6, linen)
  sketch.oval(0, 0, pool_size.x, pool_size.y, water)
  sketch.oval(6, 1.5, 44, 10, 0xa0dcec, finish: :flat)

  // The porch over the garden door.
  sketch.origin = vec2(plan.house_width + 11, plan.floor_y(plan.ground_storey, 0.8))
  sketch.box(-4, 0, 15, 32, walnut, rounding: 3)
  sketch.box(0, 33, 30, 10, velvet, taper: 0.3, finish: :shingles)
}

fn add_tree(edit sketch: Sketch) {
  sketch.origin = tree_foot
  sketch.box(0, -1, 26, 80, walnut, taper: 0.35)
  sketch.box(0, -8, 17, 28, pine, rounding: 8)
  sketch.box(0, -8, 13, 26, pitch, rounding: 6)
  for k in 0..22 {
    around = shading.direction(F32(k) * 2.4) * (F32(22 - k).sqrt() * 9)
    green = if k < 10 { 0x447c48 } else if k < 17 { leaf } else { 0x74a858 }
    sketch.oval(around.x, 92 + around.y * 0.8, 36, 32, green)
  }

  for k in 0..9 {
    around = shading.direction(F32(k) * 2.4 + 1) * (F32(k + 1).sqrt() * 14)
    sketch.oval(around.x, 90 + around.y * 0.8, 5, 5, 0xe04840)
  }
}

fn add_parasol(edit sketch: Sketch, x: F32, y: F32, canopy: Paint) {
  sketch.box(x, y, 1, 22, pine)
  sketch.box(x, y + 19, 30, 9, canopy, taper: 0.05)
  sketch.box(x, y + 19, 11, 9, linen, taper: 0.05)
}
