// Draws the soot on the floors, and the clouds that it falls in.
import shading { direction, mix, random, vec2 }
import ../life/plan
import ../life/spills { Cloud, cloud_seconds }
import ../life/world { World }
import ./paint { pitch }
import ./sketch { Sketch }

pub fn add_heaps(edit sketch: Sketch, world: World) {
  for k, patch in world.household.spots {
    if not patch.holds(:soot) { continue }
    sketch.origin = world.layout.sites[k].at + vec2(random(k) * 4 - 2, 0)
    width = 9 + random(k + 1) * 5
    sketch.oval(0, 0, width * 2.2, 15, 0x000000, finish: :soft)
    sketch.box(0, -2, width, width * 0.5, pitch, rounding: 2, taper: 0.35)
    sketch.oval(-0.8, width * 0.3 - 1.5, width * 0.3, 1.4, 0x504c58, finish: :flat)
  }
}

// It billows out, sinks to the floor and shrinks away.
pub fn add_cloud(edit sketch: Sketch, cloud: Cloud) {
  progress = cloud.age / cloud_seconds
  floor_y = plan.floor_y(plan.storey_at(cloud.at.y), 0.5)
  sketch.origin = vec2(cloud.at.x, mix(cloud.at.y, floor_y, progress.sqrt()))
  for k in 0..18 {
    spread = (F32(k) / 18 * progress).sqrt()
    at = direction(F32(k) * 2.4 + cloud.at.x) * vec2(64, 26) * spread
    size = (30 + random(k) * 26) * (1 - progress * progress) * min(0.4 + progress * 5, 1)
    sketch.oval(at.x, at.y, size, size, if k % 3 == 0 { 0x38343c } else { pitch }, finish: :soft)
  }
}
