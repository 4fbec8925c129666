// Draws the bells along each ceiling, and the ringing that spreads from them.
import shading { Quad, Rgba, Vec2, direction, fract, smoothstep, transparent, vec2, white }
import ../life/layout { Layout }
import ../life/plan { Room }
import ../life/world { World }
import ../rules/trades { Trade }
import ./mice
import ./paint { Paint, color_of, cover, to_box, to_line, to_oval }
import ./sketch { Sketch }
import ./sky { Look }

const spacing: F32 = 17

// A bell this loud wakes a good part of the reserve.
pub const uproar: F32 = 7500

// With a small staff every bell is at its loudest, and their ripples would hide the house. So when
// more than this many are in an uproar, they share the room that this many would have.
const most_at_full_spread: F32 = 4

// `clamor` is 0 for a silent bell and 1 for an uproar, and goes a little beyond that. `spread` is 1
// unless its ripples are cut short.
pub data Sprite { hook: Vec2, dye: Paint, clamor: F32, is_muffled: Bool, spread: F32 = 1 }

pub fn sprites(world: World) -> List<Sprite> {
  muffled = world.muffled_room()
  var all = List<Sprite>()
  for room in Room.all {
    hung = trades_in(world.layout, room)
    for k, trade in hung {
      x = room.middle() + (F32(k) - F32(hung.size - 1) / 2) * spacing
      all.push(Sprite {
        hook: vec2(x, plan.ceiling_y(room.storey)),
        dye: mice.dye_of(trade),
        clamor: min(F32(world.bells.loudness(room, trade)) / uproar, 1.25),
        is_muffled: muffled == room,
      })
    }
  }

  in_uproar = all.sum(bell => smoothstep(1, 1.25, bell.clamor))
  for edit bell in all {
    bell.spread = most_at_full_spread / max(in_uproar, most_at_full_spread)
  }

  all
}

// The dark boards that they hang in front of.
pub fn add_boards(edit sketch: Sketch, layout: Layout) {
  for room in Room.all {
    sketch.origin = vec2(room.middle(), plan.ceiling_y(room.storey))
    width = board_width(layout, room)
    sketch.box(0, -19, width + 2, 22, paint.brass, rounding: 4)
    sketch.box(0, -18, width, 21, 0x2c1c18, rounding: 3)
  }
}

fn board_width(layout: Layout, room: Room) -> F32 {
  F32(trades_in(layout, room).size) * spacing + 2
}

// A spotted cloth that's slung round the mouths of a room's bells, and knotted at each end. Their
// tops still show, with their colors and their swing.
pub fn add_cloth(edit sketch: Sketch, layout: Layout, room: Room) {
  sketch.origin = vec2(room.middle(), plan.ceiling_y(room.storey))
  half = board_width(layout, room) / 2 + 5
  sketch.box(0, -27, half * 2, 18, paint.linen, rounding: 7)
  for k in 1..(half * 2 / 6).to_int_clamped() {
    sketch.oval(F32(k) * 6 - half + 1, -14.5 - F32(k % 2) * 7, 3, 3, paint.velvet, finish: :flat)
  }

  for side in [F32(-1), 1] {
    for droop in [F32(-1), 1] {
      sketch.oval(side * (half + 6), -15 - droop * 5, 15, 7, paint.linen)
      sketch.tilt(side * droop * 0.7)
    }

    sketch.oval(side * half, -15, 7, 8, paint.velvet)
  }
}

// A room is only drawn with the bells that it could ever ring.
fn trades_in(layout: Layout, room: Room) -> List<Trade> {
  goods = layout.fixtures.filter(fixture => fixture.room == room).map(fixture => fixture.kind.good)
  Trade.all.filter(trade => goods.any(good => good.brought_by == trade or good.cleared_by == trade))
}

pub fn Sprite.quad(self) -> Quad { Quad.rectangle(@hook + vec2(0, 14), vec2(44, 28), 0) }

pub fn Sprite.color_at(self, at: Vec2, look: Look) -> Rgba {
  swing = (look.time * 13 + @hook.x).sin() * @clamor * 0.7
  size = 1 + @clamor * 0.45
  local = (at - @hook - vec2(0, 3)).rotate(direction(swing)) / size
  pixel_size = look.pixel_size / size

  flare = 2.5 + smoothstep(5, 11, local.y).powi(2) * 2.2
  body = min(
    to_oval(local - vec2(0, 5), vec2(2.5, 2.6)),
    to_box(local - vec2(0, 7.7), vec2(flare, 2.7), 0.4),
  )
  clapper = (local - vec2(swing * -3, 11)).length() - 1.1
  cord = min(to_line(local, Vec2.zero(), vec2(0, 3)), to_line(at, @hook, @hook + vec2(0, 3))) - 0.45
  gleam = smoothstep(1, 0, (local.x + flare * 0.4).abs()) * 0.45
  metal =
    color_of(@dye).mix(white, gleam).mix(color_of(paint.brass), cover(9.2 - local.y, pixel_size))

  transparent
    .mix(color_of(paint.walnut).opaque(), cover(min(min(cord, clapper), body - 0.5), pixel_size))
    .mix(metal.opaque(), cover(body, pixel_size))
}

fn Sprite.reach(self) -> F32 { 10 + @clamor * 12 + @clamor.powi(5) * 50 * @spread }

pub fn Sprite.ripple_quad(self) -> Quad {
  Quad.square(@hook + vec2(0, 11), if @clamor > 0 { @reach() } else { 0 })
}

pub fn Sprite.ripple_at(self, at: Vec2, look: Look) -> Rgba {
  offset = at - @hook - vec2(0, 11)
  radius = offset.length()
  wave = (fract(radius / 7 - look.time * 2.6) - 0.5).abs() * 7 - 0.35 - @clamor * 0.35
  sideways = smoothstep(0.9, 0.45, offset.y.abs() / max(radius, 1) - smoothstep(0.8, 1.1, @clamor))
  fade = smoothstep(@reach(), @reach() * 0.4, radius) * smoothstep(6, 9, radius) * sideways
  color_of(@dye).with_alpha(cover(wave, look.pixel_size) * fade * min(@clamor * 1.6, 0.9))
}
