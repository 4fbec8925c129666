// Nearly everything in the house is cut from two shapes, like a toy theater's scenery. A Sketch
// collects them on the CPU, and one shader draws them all.
import gpu
import graphics { RenderPass }
import shading { Quad, Rgb, Rgba, Vec2, direction, mix, smoothstep, vec2, white }
import ./paint { Paint, color_of, cover, in_staggered, masonry, to_box, to_oval }
import ./sky { Look }

// `inked` has an outline and a little shading, `glass` shows the sky, and `soft` fades to its edge.
pub type Finish = inked | flat | bricks | shingles | glass | soft

// `taper` is the width of the top as a share of the bottom's.
pub data Shape {
  center: Vec2,
  half: Vec2,
  paint: Paint,
  finish: Finish,
  is_oval: Bool = false,
  rounding: F32 = 0,
  taper: F32 = 1,
  angle: F32 = 0,
}

// Shapes are placed from `origin`, with y running up as it would on a joiner's drawing.
pub data Sketch { shapes: List<Shape> = [], origin: Vec2 = Vec2.zero() }

// A box whose bottom edge has its middle at (x, y).
pub fn Sketch.box(
  edit self,
  x: F32,
  y: F32,
  width: F32,
  height: F32,
  paint: Paint,
  rounding: F32 = 0.3,
  taper: F32 = 1,
  finish: Finish = :inked,
) {
  center = @origin + vec2(x, -y - height / 2)
  @shapes.push(Shape { center, half: vec2(width, height) / 2, paint, finish, rounding, taper })
}

// An oval whose center is at (x, y).
pub fn Sketch.oval(
  edit self,
  x: F32,
  y: F32,
  width: F32,
  height: F32,
  paint: Paint,
  finish: Finish = :inked,
) {
  center = @origin + vec2(x, -y)
  @shapes.push(Shape { center, half: vec2(width, height) / 2, paint, finish, is_oval: true })
}

pub fn Sketch.line(
  edit self,
  from: Vec2,
  to: Vec2,
  thickness: F32,
  paint: Paint,
  finish: Finish = :flat,
) {
  (middle, span) = (from.mix(to, 0.5), to - from)
  @shapes.push(Shape {
    center: @origin + vec2(middle.x, -middle.y),
    half: vec2(span.length() + thickness, thickness) / 2,
    paint,
    finish,
    rounding: thickness / 2,
    angle: (-span.y).atan2(span.x),
  })
}

// Turns the last shape clockwise about its center.
pub fn Sketch.tilt(edit self, angle: F32) { @shapes[@shapes.size - 1].angle = angle }

// The shapes that `add` adds to an empty sketch, ready to draw.
pub fn sketched(add: fn(edit Sketch)) -> gpu.Buffer<Shape> {
  var picture = Sketch {}
  add(edit picture)
  gpu.Buffer.of(picture.shapes)
}

pub fn draw(edit pass: RenderPass, shapes: gpu.Buffer<Shape>, look: Look, light: Rgb = white) {
  pass.draw_quads(
    shapes,
    :alpha,
    shape => shape.quad(look.pixel_size),
    (pixel, shape) => shape.color_at(pixel.position_2d(), look, light),
  )
}

fn Shape.quad(self, margin: F32) -> Quad {
  half = vec2(@half.x * max(@taper, 1), @half.y) + margin
  Quad.rectangle(@center, half * 2, @angle)
}

fn Shape.distance_to(self, local: Vec2) -> F32 {
  if @is_oval { return to_oval(local, @half) }
  half_width = @half.x * mix(@taper, 1, local.y / @half.y * 0.5 + 0.5)
  slope = @half.x * (1 - @taper) / (2 * @half.y)
  side = (local.x.abs() - half_width) / (1 + slope * slope).sqrt()
  to_box(vec2(max(side + @half.x, 0), local.y), @half, min(@rounding, min(@half.x, @half.y)))
}

fn Shape.color_at(self, at: Vec2, look: Look, light: Rgb) -> Rgba? {
  local = (at - @center).rotate(direction(-@angle))
  distance = @distance_to(local)
  if distance > look.pixel_size { return none }

  base = color_of(@paint) * light
  alpha = cover(distance, look.pixel_size)
  outline = 1 - 0.5 * cover(-distance - 0.35, look.pixel_size)
  match @finish {
    :flat => base.with_alpha(alpha)
    :inked => (base * (outline * (1 - 0.12 * local.y / @half.y))).with_alpha(alpha)
    :bricks => (base * (outline * masonry(at, vec2(9, 4), look.pixel_size))).with_alpha(alpha)
    :shingles => (base * (outline * shingles(at, look.pixel_size))).with_alpha(alpha)
    :glass => look.sky_color(0.6 + 0.4 * local.y / @half.y).with_alpha(alpha)
    :soft => base.with_alpha(0.55 * smoothstep(1, 0.3, (local / @half).length()))
  }
}

// Rows of scallops, each in the shade of the row above.
fn shingles(at: Vec2, pixel_size: F32) -> F32 {
  inside = in_staggered(at, vec2(8, 6))
  scallop = cover((inside + vec2(0, 1.4)).length() - 4.3, pixel_size)
  mix(0.6, 0.95 + inside.y * 0.06, scallop)
}
