// The floor plan. The house is seen from the front and a little above, so each storey shows a back
// wall, a strip of floor and the cut edge of its joists. x runs east and y runs down, and a mouse
// is about 12 units tall.
import shading { Vec2, vec2 }
import ../rules/ringing { Place, Storey, farthest_east, storey_count }

pub const house_width: F32 = 1280
pub const wall_height: F32 = 58
pub const floor_depth: F32 = 38
pub const joist_height: F32 = 9
pub const storey_height: F32 = wall_height + floor_depth + joist_height
pub const house_height: F32 = storey_height * F32(storey_count)

// The garden is outside the front door, to the east.
pub const ground_storey = 4
pub const garden_width: F32 = 210

// The middles of the two spiral staircases, which run from the cellar to the attic.
pub const stairs: [F32; 2] = [330, 950]
pub const stairwell_width: F32 = 80

// The stairs make one turn for each storey, around an ellipse whose front is at `landing_depth`.
pub const stair_radius = vec2(26, 5)
pub const landing_depth: F32 = 0.66

pub type Quarters = attic | upstairs | downstairs

pub table Room   | title: Str       | storey: Storey | left: F32 | right: F32 | quarters: Quarters {
  west_garret    | "West garret"    | 0              | 0         | 290        | :attic
  long_garret    | "Long garret"    | 0              | 370       | 910        | :attic
  east_garret    | "East garret"    | 0              | 990       | 1280       | :attic
  rose_bedroom   | "Rose bedroom"   | 1              | 0         | 290        | :upstairs
  nursery        | "Nursery"        | 1              | 370       | 640        | :upstairs
  blue_bedroom   | "Blue bedroom"   | 1              | 640       | 910        | :upstairs
  fern_bedroom   | "Fern bedroom"   | 1              | 990       | 1280       | :upstairs
  guest_room     | "Guest room"     | 2              | 0         | 290        | :upstairs
  library        | "Library"        | 2              | 370       | 640        | :upstairs
  breakfast_room | "Breakfast room" | 2              | 640       | 910        | :upstairs
  best_bedroom   | "Best bedroom"   | 2              | 990       | 1280       | :upstairs
  tea_room       | "Tea room"       | 3              | 0         | 290        | :upstairs
  banquet_hall   | "Banquet hall"   | 3              | 370       | 910        | :upstairs
  dining_room    | "Dining room"    | 3              | 990       | 1280       | :upstairs
  scullery       | "Scullery"       | 4              | 0         | 290        | :downstairs
  pantry         | "Pantry"         | 4              | 370       | 600        | :downstairs
  kitchen        | "Kitchen"        | 4              | 600       | 910        | :downstairs
  front_parlor   | "Front parlor"   | 4              | 990       | 1280       | :upstairs
  cinder_room    | "Cinder room"    | 5              | 0         | 290        | :downstairs
  coal_cellar    | "Coal cellar"    | 5              | 370       | 640        | :downstairs
  laundry        | "Laundry"        | 5              | 640       | 910        | :downstairs
  linen_room     | "Linen room"     | 5              | 990       | 1280       | :downstairs
}

pub fn ceiling_y(storey: Int) -> F32 { F32(storey) * storey_height }

// `depth` runs from 0 at the back wall to 1 at the front edge of the floor.
pub fn floor_y(storey: Int, depth: F32) -> F32 {
  ceiling_y(storey) + wall_height + depth * floor_depth
}

pub fn storey_at(y: F32) -> Storey { (y / storey_height).to_int_clamped(0, storey_count - 1) }

// A point in the picture, as the rules know it.
pub fn place_of(at: Vec2) -> Place {
  claim if 0 <= at.x <= house_width + garden_width { (F32(result.x) - at.x).abs() <= 1.01 }
  claim if 0 <= at.y < house_height {
    ceiling_y(result.storey) - 0.01 <= at.y <= ceiling_y(result.storey + 1) + 0.01
  }

  Place { storey: storey_at(at.y), x: at.x.to_int_clamped(0, farthest_east) }
}

// It's none outdoors and on the stairs.
pub fn room_at(at: Vec2) -> Room? {
  if not (0 <= at.y < house_height) { return none }
  Room.all.first_where(room => room.storey == storey_at(at.y) and room.left <= at.x < room.right)
}

pub spec fn Room.contains(self, at: Vec2) -> Bool {
  @left <= at.x < @right and ceiling_y(@storey) <= at.y < ceiling_y(@storey + 1)
}

pub fn Room.width(self) -> F32 { @right - @left }

pub fn Room.middle(self) -> F32 { (@left + @right) / 2 }

// A point on the floor, `x` from the room's west wall.
pub fn Room.on_floor(self, x: F32, depth: F32) -> Vec2 { vec2(@left + x, floor_y(@storey, depth)) }

// Its bells hang in a row from the middle of its ceiling.
pub fn Room.bell(self) -> Place { place_of(@on_floor(@width() / 2, 0)) }

// The muffled room is looked up on every frame, so these are worked out once.
const bell_places: List<Place> = Room.all.map(room => room.bell())

proof fn bells_hang_apart() {
  claim Room.all.all(one => Room.all.all(other => one == other or one.bell() != other.bell()))
}

pub fn room_with_bell(place: Place) -> Room? {
  claim every room: Room { (result == room) == (room.bell() == place) }

  proof bells_hang_apart()
  Room.all[try bell_places.find(place)]
}
