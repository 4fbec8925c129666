// Colors, and the few tools that every shader paints with.
import shading { Rgb, Vec2, fract, noise, rgb, saturate, vec2 }

// A color as CSS writes it, 0xrrggbb.
pub type Paint = u32

pub const ivory: Paint = 0xf6eedc
pub const linen: Paint = 0xfffaf0
pub const pine: Paint = 0xd2a468
pub const oak: Paint = 0x9c6a3c
pub const walnut: Paint = 0x5e3a24
pub const brass: Paint = 0xe6b84a
pub const copper: Paint = 0xc8703c
pub const iron: Paint = 0x34323a
pub const stone: Paint = 0xb5ab9c
pub const brick: Paint = 0xb0604a
pub const slate: Paint = 0x56688a
pub const velvet: Paint = 0x9a2c3c
pub const leaf: Paint = 0x5c9450
pub const water: Paint = 0x6cc0dc
pub const pitch: Paint = 0x17131a

// The paint as amounts of light. A cubic is near enough to sRGB's curve, and is cheap in a shader.
pub fn color_of(paint: Paint) -> Rgb {
  coded = rgb(F32((paint >> 16) & 255), F32((paint >> 8) & 255), F32(paint & 255)) / 255
  coded.map(c => c * (c * (c * 0.305 + 0.682) + 0.013))
}

// How much of a pixel a shape covers, given the distance to its outline, which is negative inside.
pub fn cover(distance: F32, pixel_size: F32) -> F32 { saturate(0.5 - distance / pixel_size) }

// The distance to a box around the origin.
pub fn to_box(at: Vec2, half: Vec2, rounding: F32) -> F32 {
  beyond = at.abs() - half + rounding
  beyond.max(Vec2.zero()).length() + min(max(beyond.x, beyond.y), 0) - rounding
}

// Roughly the distance to an ellipse around the origin.
pub fn to_oval(at: Vec2, half: Vec2) -> F32 {
  scaled = (at / half).length()
  (scaled - 1) * max(scaled, 0.001)
    / max((at / (half * half)).length(), 0.001 / min(half.x, half.y))
}

pub fn to_line(at: Vec2, from: Vec2, to: Vec2) -> F32 {
  along = saturate((at - from).dot(to - from) / max((to - from).length_squared(), 0.0001))
  (at - from.mix(to, along)).length()
}

// How far `x` is from the nearest multiple of `spacing`.
pub fn to_stripe(x: F32, spacing: F32) -> F32 { (fract(x / spacing + 0.5) - 0.5).abs() * spacing }

// Where a point is within its cell of a pattern whose odd rows are shifted by half, as bricks are.
pub fn in_staggered(at: Vec2, cell: Vec2) -> Vec2 {
  row = (at.y / cell.y).floor()
  vec2(fract(at.x / cell.x + row * 0.5) - 0.5, fract(at.y / cell.y) - 0.5) * cell
}

// The brightness of bricks, boards or flagstones, each its own shade, with dark joints between.
pub fn masonry(at: Vec2, cell: Vec2, pixel_size: F32) -> F32 {
  inside = in_staggered(at, cell)
  shade = 0.82 + 0.36 * noise((at - inside) * 1.7)
  shade * (0.62 + 0.38 * cover(to_box(inside, cell / 2 - 0.25, 0.3), pixel_size))
}
