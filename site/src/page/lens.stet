// Which part of the house the window shows.
import shading { Camera2d, Vec2, saturate, vec2 }
import extra/gestures { Motion }
import ../life/plan

pub const closest_zoom: F32 = 10
pub const following_zoom: F32 = 3

// The house, its roofs and its garden.
const scene_top_left = vec2(-36, -140)
const scene_size = vec2(plan.house_width + plan.garden_width + 56, plan.house_height + 160)
const scene_center = scene_top_left + scene_size / 2

// `window` is in the page's pixels. At a `zoom` of 1, the whole scene just fits.
pub type Lens {
  pub readonly window: Vec2 = vec2(1, 1),
  center: Vec2 = scene_center,
  pub readonly zoom: F32 = 1,
}

pub fn Lens.new() -> Lens { Lens {} }

// The whole house would be a speck on an upright phone, so there it starts out filling the height.
pub fn Lens.resize(edit self, width: F32, height: F32) {
  is_first = @window == vec2(1, 1)
  @window = vec2(max(width, 1), max(height, 1))
  if is_first and height > width {
    @zoom = (@window.y / scene_size.y / @scale()).clamp(1, closest_zoom)
    @center.x = plan.Room.pantry.middle()
  }

  @move_to(@center)
}

// How many of the page's pixels one of the house's units takes up.
pub fn Lens.scale(self) -> F32 {
  min(@window.x / scene_size.x, @window.y / scene_size.y) * @zoom
}

pub fn Lens.camera(self) -> Camera2d {
  size = @window / @scale()
  Camera2d { top_left: @center - size / 2, size }
}

pub fn Lens.to_window(self, at: Vec2) -> Vec2 { (at - @center) * @scale() + @window / 2 }

pub fn Lens.to_house(self, pixel: Vec2) -> Vec2 { (pixel - @window / 2) / @scale() + @center }

// What was under a drag or a pinch stays under it, until the edge of the scene is reached.
pub fn Lens.follow(edit self, motion: Motion) {
  pixel = vec2(F32(motion.x), F32(motion.y))
  held = @to_house(pixel - vec2(F32(motion.dx), F32(motion.dy)))
  @zoom = (@zoom * F32(motion.scale)).clamp(1, closest_zoom)
  @move_to(held - (pixel - @window / 2) / @scale())
}

// Eases toward a point, and in to `least_zoom` if it's farther out than that.
pub fn Lens.glide_to(edit self, at: Vec2, least_zoom: F32, seconds: F32) {
  share = 1 - (seconds * -3).exp()
  @zoom += max(least_zoom - @zoom, 0) * share
  @move_to(@center.mix(at, share))
}

// From far out, the window stays within the scene. From close up, its middle can go almost to the
// edge, since that's where the keyboard aims and where a followed mouse is kept.
fn Lens.move_to(edit self, center: Vec2) {
  closeness = saturate((@zoom - 1) / (following_zoom - 1))
  slack = ((scene_size - @window / @scale()) / 2).max((scene_size / 2 - 12) * closeness)
  @center = center.max(scene_center - slack).min(scene_center + slack)
}
