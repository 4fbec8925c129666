// Points out the mouse that the viewer is following, and the way that it's going.
import math { tau }
import shading { direction, vec2 }
import ../life/mouse { Mouse }
import ./paint { linen }
import ./sketch { Sketch }

pub fn add(edit sketch: Sketch, body: Mouse, time: F32) {
  for stop in body.walker.stops_ahead() {
    sketch.origin = stop
    sketch.oval(0, 0, 2.2, 2.2, linen)
  }

  sketch.origin = body.walker.at
  for k in 0..16 {
    (from, to) = (direction(F32(k) / 16 * tau) * 10, direction(F32(k + 1) / 16 * tau) * 10)
    sketch.line(from + vec2(0, 5), to + vec2(0, 5), 1.1, linen)
  }

  sketch.box(0, 16 + (time * 6).sin(), 9, 8, linen, taper: 0)
  sketch.tilt(3.1416)
}
