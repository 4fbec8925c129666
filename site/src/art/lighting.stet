// The light indoors, which is laid over each room and its furniture.
import shading { Quad, Rgb, Vec2, mix, noise, rgb, smoothstep, vec2 }
import ../life/plan { Room, storey_height }
import ../life/world { World }
import ./fires
import ./sky { Look }

const lamplight = rgb(1, 0.74, 0.44)
const firelight = rgb(1, 0.5, 0.18)
const moonlight = rgb(0.15, 0.17, 0.32)
const chill = rgb(0.5, 0.64, 1)

// `lamps`, `grime` and `warmth` run from 0 to 1. A room with one hearth has it in both places.
pub data Lighting {
  top_left: Vec2,
  size: Vec2,
  lamps: F32,
  grime: F32 = 0,
  warmth: F32 = 1,
  hearths: [Vec2; 2] = [vec2(-9999, 0); 2],
}

pub fn all(world: World) -> List<Lighting> {
  stairwells = plan.stairs.map(stair => Lighting {
    top_left: vec2(stair - plan.stairwell_width / 2, 0),
    size: vec2(plan.stairwell_width, plan.house_height),
    lamps: 0.8,
  })

  Room.all.map(room => of_room(world, room)) + stairwells
}

fn of_room(world: World, room: Room) -> Lighting {
  lamps: F32 = match room.quarters {
    :attic => 0.3
    :upstairs if room == :banquet_hall => mix(0.4, 1.5, world.banquet.gaiety)
    :upstairs => 0.75
    :downstairs => 0.95
  }

  floor = world.layout.find(room, :floor)
  grime = F32(world.count_in(floor, :used)) / F32(floor.end - floor.first)
  top_left = vec2(room.left, plan.ceiling_y(room.storey))
  unheated = Lighting { top_left, size: vec2(room.width(), storey_height), lamps, grime }
  hearths =
    world.layout.fixtures.filter(fixture => fixture.room == room and fixture.kind == :hearth)
  (some(first), some(last)) = (hearths.first(), hearths.last()) else return unheated
  warmth = (fires.strength_of(world, first) + fires.strength_of(world, last)) / 2
  Lighting { ..unheated, warmth, hearths: [first.foot, last.foot] }
}

pub fn Lighting.quad(self) -> Quad { Quad.rectangle(@top_left + @size / 2, @size, 0) }

// A room whose fire has gone out turns blue with cold, even by day.
pub fn Lighting.color_at(self, at: Vec2, look: Look) -> Rgb {
  across = (at.x - @top_left.x) / @size.x * 2 - 1
  down = shading.fract(at.y / storey_height) - 0.55
  lamp_pool = 1 / (1 + across * across * 1.3 + down * down * 2.5)
  from_fire = min((at - @hearths[0]).length(), (at - @hearths[1]).length())
  flicker = 0.85 + 0.3 * noise(vec2(look.time * 5, @top_left.x + @top_left.y))
  fire_pool = @warmth * flicker / (1 + (from_fire / 52).powi(2))

  day = rgb(1, 0.98, 0.95) * mix(0.78, 1.04, lamp_pool) + firelight * (fire_pool * 0.1)
  night = moonlight + lamplight * (lamp_pool * lamp_pool * @lamps) + firelight * fire_pool
  lit = night.mix(day, (look.daylight + 1 - look.darkness) / 2).min(shading.white)
  lit * chill.mix(shading.white, smoothstep(0, 0.45, @warmth)) * (1 - @grime.sqrt() * 0.7)
}
