// The flames in the hearths, which are as tall as there's coal to feed them.
import shading { Quad, Rgba, Vec2, noise, rgb, saturate, smoothstep, vec2 }
import ../life/layout { Fixture }
import ../life/world { World }

// This many burning lumps make a full blaze.
const blaze_lumps: F32 = 16

// `strength` runs from 0 to 1, and `bed_height` is how deep the cinders lie under the flames.
pub data Fire { foot: Vec2, strength: F32, bed_height: F32 }

pub fn all(world: World) -> List<Fire> {
  world.layout.fixtures.filter(fixture => fixture.kind == :hearth).map(hearth => Fire {
    foot: hearth.foot,
    strength: strength_of(world, hearth),
    bed_height: F32(world.count_in(hearth, :used)) * 0.33 + 2,
  })
}

pub fn strength_of(world: World, hearth: Fixture) -> F32 {
  saturate(F32(world.count_in(hearth, :fresh)) / blaze_lumps)
}

pub fn Fire.quad(self) -> Quad { Quad.rectangle(@foot - vec2(0, 15), vec2(44, 30), 0) }

pub fn Fire.color_at(self, at: Vec2, time: F32) -> Rgba {
  local = (at - @foot) * vec2(1, -1)
  rising = vec2(at.x * 0.28, local.y * 0.12 - time * 2.2)
  tongues = noise(rising) * 0.65 + noise(rising * 2.3) * 0.35
  reach = @strength.sqrt() * 30 * saturate(1 - (local.x / 21).powi(2)) * (0.25 + tongues)
  heat = saturate(1 - (local.y - @bed_height) / max(reach, 0.01))
  fade = smoothstep(@bed_height, @bed_height + 5, local.y) * smoothstep(30, 25, local.y)
  rgb(1, 0.13, 0.01).mix(rgb(1, 0.8, 0.25), heat * heat).with_alpha(smoothstep(0, 0.2, heat) * fade)
}
