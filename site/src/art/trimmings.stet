// The small things that move by the clock alone: the sun and moon on their strings, clouds, smoke,
// steam and the clock's own hands.
import math { tau }
import shading { Vec2, direction, fract, random, vec2 }
import ../life/haunts
import ../life/plan { house_width }
import ../rules/trades { Trade }
import ./exterior { chimneys, clock_at }
import ./paint { brass, iron, ivory, linen }
import ./sketch { Sketch }
import ./sky { Look }

// The strings go up to here, which is out of sight in any window.
const string_length: F32 = 2000

// These give their own light, so they're drawn apart from the rest.
pub fn add_sun_and_moon(edit sketch: Sketch, look: Look) {
  hang(edit sketch, orbit(look.hour))
  sketch.oval(0, 0, 130, 130, 0xffe8a0, finish: :soft)
  for ray in 0..12 {
    outward = direction(F32(ray) / 12 * tau + look.time * 0.1)
    sketch.line(outward * 24, outward * 31, 3, 0xffc040)
  }

  sketch.oval(0, 0, 40, 40, 0xffd860)

  hang(edit sketch, orbit(look.hour + 0.5))
  sketch.oval(0, 0, 100, 100, 0x7080b8, finish: :soft)
  sketch.oval(0, 0, 34, 34, 0xf0f0dc)
  for k in 0..4 {
    crater = direction(F32(k) * 1.9) * 9
    sketch.oval(crater.x, crater.y, 4 + F32(k), 4 + F32(k), 0xd4d4c8, finish: :flat)
  }
}

// It clears the roofs for most of its day, and goes below the ground for its night.
fn orbit(hour: F32) -> Vec2 {
  across = (fract(hour) - 0.5) * 3.6
  vec2(house_width * 0.56 + across * 800, -112 + across.powi(8) * 420)
}

fn hang(edit sketch: Sketch, at: Vec2) {
  sketch.origin = at
  sketch.box(0, 0, 0.6, string_length, 0x8890a8, finish: :flat)
}

pub fn add_clouds(edit sketch: Sketch, look: Look) {
  for k in 0..7 {
    x = fract(F32(k) / 7 + look.time * (0.0014 + random(k) * 0.001)) * 2200 - 400
    hang(edit sketch, vec2(x, -76 - random(k + 9) * 44 + (look.time * 0.7 + F32(k)).sin() * 2))
    sketch.oval(-14, 0, 28, 22, linen, finish: :flat)
    sketch.oval(8, 4, 34, 30, linen, finish: :flat)
    sketch.box(0, -12, 76, 16, linen, rounding: 8, finish: :flat)
  }
}

pub fn add_rooftop(edit sketch: Sketch, look: Look) {
  for k, pot in chimneys {
    add_puffs(edit sketch, pot, look.time * 0.16 + F32(k) * 0.3, 60)
  }

  sketch.origin = clock_at
  sketch.line(Vec2.zero(), hand(look.hour * 2) * 9, 2, iron)
  sketch.line(Vec2.zero(), hand(look.hour * 24) * 13.5, 1.1, iron)

  // The great bell swings at noon and at midnight.
  swing = if fract(look.hour * 2) < 0.05 { (look.time * 5).sin() * 0.4 } else { 0 }
  sketch.box(swing * -9, 35, 20, 17, brass, rounding: 4, taper: 0.45)
  sketch.tilt(swing)
}

fn hand(turns: F32) -> Vec2 { vec2((turns * tau).sin(), (turns * tau).cos()) }

pub fn add_steam(edit sketch: Sketch, look: Look) {
  for trade in [Trade.cooking, :dishes, :laundry] {
    for bench in 0..haunts.bench_count(trade) {
      brim = haunts.bench_foot(trade, bench) - vec2(6, haunts.bench_height + 2)
      add_puffs(edit sketch, brim, look.time * 0.3 + F32(bench) * 0.37, 26)
    }
  }
}

// Each puff swells as it rises, and shrinks away at the top.
fn add_puffs(edit sketch: Sketch, source: Vec2, progress: F32, height: F32) {
  sketch.origin = source
  for k in 0..6 {
    age = fract(progress + F32(k) / 6)
    size = (age * tau / 2).sin() * height * (0.2 + age * 0.35) + 0.1
    drift = age * age * height * 0.5 + (age * 7 + F32(k)).sin() * 2
    sketch.oval(drift, age * height, size, size, ivory, finish: :soft)
  }
}
