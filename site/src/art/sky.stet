// The hour of the day, and the painted backdrop that the house stands in front of.
import math { tau }
import shading { Rgb, Rgba, Vec2, mix, noise, rgb, saturate, smoothstep, srgb, transparent, vec2 }
import ../life/day
import ../life/plan
import ./paint { cover, in_staggered, masonry }

const horizon_y = plan.floor_y(plan.ground_storey, 0)
const turf_y = plan.floor_y(plan.ground_storey, 1)

const day_zenith = srgb(0x5fa8dc)
const day_horizon = srgb(0xdff0ee)
const dusk_zenith = srgb(0x55589c)
const dusk_horizon = srgb(0xffb074)
const night_zenith = srgb(0x0b1030)
const night_horizon = srgb(0x2a3868)
const grass = srgb(0x7cb060)
const earth = srgb(0x4a3328)

// What every shader needs to know about this frame. `hour` runs from 0 to 1, starting at midnight,
// and `daylight` and `darkness` are both 0 at dawn and at dusk.
pub data Look { time: F32, hour: F32, daylight: F32, darkness: F32, pixel_size: F32 }

// An F32 can't count the seconds of a long visit finely enough, so `time` starts over each hour.
pub fn Look.new(seconds: F64, pixel_size: F32) -> Look {
  hour = day.hour_at(seconds)
  sun_height = -(hour * tau).cos() + 0.2
  Look {
    time: F32(seconds.floor_mod(3600.0)),
    hour,
    daylight: smoothstep(0, 0.55, sun_height),
    darkness: smoothstep(0, -0.45, sun_height),
    pixel_size,
  }
}

fn Look.by_hour(self, noon: Rgb, dusk: Rgb, night: Rgb) -> Rgb {
  dusk.mix(noon, @daylight).mix(night, @darkness)
}

// `lowness` is 0 overhead and 1 at the horizon.
pub fn Look.sky_color(self, lowness: F32) -> Rgb {
  @by_hour(day_zenith, dusk_zenith, night_zenith)
    .mix(@by_hour(day_horizon, dusk_horizon, night_horizon), lowness * lowness)
}

pub fn Look.outdoor_light(self) -> Rgb {
  @by_hour(rgb(1, 1, 1), rgb(0.85, 0.6, 0.55), rgb(0.16, 0.2, 0.38))
}

pub fn Look.heavens(self, at: Vec2) -> Rgb {
  @sky_color(saturate((at.y + 220) / (horizon_y + 120))) + @stars(at)
}

// The ground and three ridges of hills, premultiplied.
pub fn Look.landscape(self, at: Vec2) -> Rgba {
  if at.y > horizon_y { return @ground(at).opaque() }

  var color = transparent
  for ridge in 0..3 {
    nearness = F32(ridge) / 2
    swell = (at.x * (0.007 + nearness * 0.004) + nearness * 4.4).sin() * 22
    hill = @sky_color(0.7).mix(grass * @outdoor_light() * 0.7, 0.4 + nearness * 0.5)
    top = horizon_y - mix(110, 25, nearness) - swell
    color = color.mix(hill.opaque(), cover(top - at.y, @pixel_size))
  }

  color
}

fn Look.stars(self, at: Vec2) -> Rgb {
  inside = in_staggered(at, vec2(34, 26))
  luck = noise((at - inside) * 0.77)
  offset = vec2((luck * 91).sin(), (luck * 57).sin()) * 10
  twinkle = 0.7 + 0.3 * (@time * 2 + luck * 80).sin()
  rgb(1, 0.95, 0.8)
    * (cover((inside - offset).length() - luck * 1.1, @pixel_size) * twinkle * luck * @darkness)
}

// A lawn, and below it the earth that the cellar is dug into. An upright window shows a great deal
// of that, so neither depth nor night turns it black.
fn Look.ground(self, at: Vec2) -> Rgb {
  lawn = grass * @outdoor_light() * (0.8 + 0.25 * noise(at * vec2(0.08, 0.6)))
  soil = earth * mix(1, masonry(at + noise(at * 0.06) * 9, vec2(26, 13), @pixel_size), 0.5)
  fringe = turf_y + 4 + (at.x * 0.5).sin().abs() * 2
  shade = mix(0.85, 1, smoothstep(turf_y + 420, turf_y, at.y))
  (soil * shade * @outdoor_light().max(rgb(0.65, 0.6, 0.6))).mix(
    lawn,
    cover(at.y - fringe, @pixel_size),
  )
}
