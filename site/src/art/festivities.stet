// The bunting and the confetti that come out for a banquet.
import shading { fract, random, vec2 }
import ../life/banquet { Banquet }
import ../life/plan
import ./paint { Paint }
import ./sketch { Sketch }

const party_paints: [Paint; 5] = [0xffd040, 0x50d0e8, 0xff88b8, 0x88e070, 0xfffaf0]

pub fn add_all(edit sketch: Sketch, banquet: Banquet, time: F32) {
  if banquet.gaiety == 0 { return }
  hall = banquet.table.room
  sketch.origin = vec2(hall.middle(), plan.ceiling_y(hall.storey))
  for flag in -31..=31 {
    if flag.abs() < 5 { continue }
    x = F32(flag) * 8
    sag = 3 + (F32(flag.abs() - 5) * 0.349).sin().abs() * 7 * banquet.gaiety
    sketch.box(x, -sag - 7, 6.6, 7 * banquet.gaiety, party_paints[flag.floor_mod(5)], taper: 0)
    sketch.tilt(3.14 + (time * 3 + x).sin() * 0.12)
  }

  for k in 0..(banquet.gaiety * 150).to_int_clamped() {
    fallen = fract(random(k) + time * (0.1 + random(k + 200) * 0.08))
    x = (random(k + 400) - 0.5) * (hall.width() - 30) + (time * 2 + F32(k)).sin() * 3
    sketch.box(x, -4 - fallen * 84, 2.2, 1.2, party_paints[k % 5], finish: :flat)
    sketch.tilt(time * 4 + F32(k))
  }
}
