// Which part of the house the window shows.
import shading { Camera2d, Vec2, vec2 }
import ./life/plan

// The house, its roofs and its garden.
const scene_top_left = vec2(-36, -140)
const scene_size = vec2(plan.house_width + plan.garden_width + 50, plan.house_height + 160)

// `window` is in the page's pixels.
pub type Lens { window: Vec2 = vec2(1280, 640) }

pub fn Lens.new() -> Lens { Lens {} }

pub fn Lens.resize(edit self, width: F32, height: F32) {
  @window = vec2(max(width, 1), max(height, 1))
}

// How many of the page's pixels one of the house's units takes up.
pub fn Lens.scale(self) -> F32 { min(@window.x / scene_size.x, @window.y / scene_size.y) }

pub fn Lens.camera(self) -> Camera2d {
  size = @window / @scale()
  Camera2d { top_left: scene_top_left + (scene_size - size) / 2, size }
}

pub fn Lens.to_window(self, at: Vec2) -> Vec2 { (at - @camera().top_left) * @scale() }
