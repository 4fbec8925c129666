// Where the hearths, beds and tables stand, and so where each of the rules' spots is in the
// picture.
import shading { Vec2, random, vec2 }
import ../rules/household { Household }
import ../rules/trades { Good }
import ./plan { Room }

pub const table_height: F32 = 9
pub const table_row_height: F32 = 3.8
pub const bedstead_height: F32 = 7
pub const sheet_thickness: F32 = 1.25

const sheets_per_bed = 20
const plate_spacing: F32 = 6.2
const lump_spacing: F32 = 4.1
const patch_spacing: F32 = 10

// `depth` is how far forward it stands, and its spots are in `rows`. A mouse climbs the share
// `climb` of the way up to one, since it can't stand in a fire or on a sheet that isn't there.
pub table Kind  | good: Good | depth: F32 | rows: Size | climb: F32 {
  hearth        | :coal      | 0.08       | 5          | -0.1
  bed           | :sheet     | 0.22       | 1          | 0.4
  dining_table  | :plate     | 0.24       | 3          | 1
  banquet_table | :plate     | 0.24       | 4          | 1
  floor         | :soot      | 0.3        | 4          | 1
}

// These make no work from day to day, and ring harder when they do.
pub fn Kind.is_emergency(self) -> Bool { self is :banquet_table | :floor }

// `foot` is the middle of its front edge, and its spots are those from `first` up to `end`.
pub data Fixture { kind: Kind, room: Room, foot: Vec2, width: F32, first: Size, end: Size }

// A spot's thing lies `at` one point, and a mouse handles it from `foothold`.
pub data Site { at: Vec2, foothold: Vec2, room: Room }

// There's a site for each spot, in the same order.
pub type Layout { pub readonly fixtures: List<Fixture> = [], pub readonly sites: List<Site> = [] }

pub fn Layout.new() -> Layout {
  var layout = Layout {}
  for room in Room.all {
    layout.furnish(room)
    layout.add(:floor, room, room.width() / 2, room.width() - 20)
  }

  layout
}

pub fn Layout.find(self, room: Room, kind: Kind) -> Fixture {
  @fixtures.first_where(fixture => fixture.room == room and fixture.kind == kind)
    else panic("the {room.title} has no {kind.name}")
}

// A household with a bare spot for each site, and no servants yet.
pub fn Layout.empty_household(self) -> Household {
  var household = Household()
  for fixture in @fixtures {
    (good, bell) = (fixture.kind.good, fixture.room.bell())
    for _ in fixture.first..fixture.end {
      household.add_spot(good, bell, is_urgent: fixture.kind.is_emergency())
    }
  }

  household
}

fn Layout.furnish(edit self, room: Room) {
  // The hearths are against the outside walls, or back to back in the middle of the house.
  is_hearth_west = room.left == 0 or room.left == plan.house_width / 2
  hearth_x = if is_hearth_west { 46 } else { room.width() - 46 }
  middle_of_rest = room.width() / 2 + (if is_hearth_west { 32 } else { -32 })
  match room {
    :rose_bedroom | :nursery | :blue_bedroom | :fern_bedroom | :guest_room | :best_bedroom => {
      @add(:hearth, room, hearth_x, 56)
      for k in -1..=1 {
        @add(:bed, room, middle_of_rest + F32(k) * (room.width() - 100) / 2.9, 38)
      }
    }
    :library | :breakfast_room | :tea_room | :dining_room | :front_parlor => {
      @add(:hearth, room, hearth_x, 56)
      @add(:dining_table, room, middle_of_rest, room.width() - 118)
    }
    :banquet_hall => {
      @add(:hearth, room, 46, 56)
      @add(:hearth, room, room.width() - 46, 56)
      @add(:banquet_table, room, room.width() / 2, 376)
    }
    else => {}
  }
}

fn Layout.add(edit self, kind: Kind, room: Room, x: F32, width: F32) {
  (foot, first) = (room.on_floor(x, kind.depth), @sites.size)
  for row in 0..kind.rows {
    count = row_size(kind, row, width)
    for k in 0..count {
      from_foot = offset(kind, row, k, count, @sites.size)
      @sites.push(Site {
        at: foot + from_foot,
        foothold: foot + from_foot * vec2(1, kind.climb),
        room,
      })
    }
  }

  @fixtures.push(Fixture { kind, room, foot, width, first, end: @sites.size })
}

fn row_size(kind: Kind, row: Size, width: F32) -> Int {
  match kind {
    :hearth => 10 - row
    :bed => sheets_per_bed
    :dining_table | :banquet_table => (width / plate_spacing).to_int_clamped() - 1
    :floor => (width / patch_spacing).to_int_clamped()
  }
}

// Where the `k`th of a row's `count` spots is, from the foot of its fixture.
fn offset(kind: Kind, row: Size, k: Int, count: Int, seed: Size) -> Vec2 {
  across = F32(k) - F32(count - 1) / 2
  stagger = F32(row % 2) * 0.5 - 0.25
  match kind {
    :hearth => vec2(across * lump_spacing, -4 - F32(row) * 3.3)
    :bed => vec2(random(seed) * 30 - 15, -bedstead_height - F32(k) * sheet_thickness)
    :dining_table | :banquet_table => vec2(
      (across + stagger) * plate_spacing,
      -table_height - (F32(kind.rows - row) - 0.4) * table_row_height,
    )
    :floor => vec2((across + stagger) * patch_spacing, F32(row) * 7.2 + random(seed) * 2)
  }
}
