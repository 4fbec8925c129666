// Where the mice go when they aren't at a spot: the stores, the workbenches, their bunks and the
// seaside. Each place takes numbers from 0 to 1, so that a crowd spreads out over it.
import shading { Vec2, fract, mix, vec2 }
import ../rules/trades { Good, Trade, trade_count }
import ./plan { Room }
import ./vacations { largest_party }

pub const shelf_count = 6
pub const shelf_spacing: F32 = 8.4
pub const bench_width: F32 = 40
pub const bench_height: F32 = 20

// The seaside slopes up from the front of the garden to the tree, with a path up it and a pool.
pub const seaside_front = plan.floor_y(plan.ground_storey, 1)
pub const tree_foot = vec2(plan.house_width + 161, seaside_front - 89)
pub const path_width: F32 = 12
pub const pool_center = vec2(plan.house_width + 92, seaside_front - 56)
pub const pool_size = vec2(74, 22)

const bunk_rows = shelf_count + 4

// There's one for each mouse that can be on vacation at once.
pub const towels: List<Vec2> = spread_towels(largest_party * trade_count)

pub table store_of(good: Good) -> Room {
  :plate => :pantry
  :sheet => :linen_room
  :coal  => :coal_cellar
  :soot  => :cinder_room
}

// Where a trade waits for its next bell.
pub table workroom_of(trade: Trade) -> Room {
  :cooking  => :kitchen
  :dishes   => :scullery
  :beds     => :linen_room
  :laundry  => :laundry
  :stoking  => :coal_cellar
  :sweeping => :cinder_room
}

// How many ranges, sinks, tubs or blacking pots a trade has, to stop at with its load.
pub table bench_count(trade: Trade) -> Size {
  :cooking or :dishes   => 5
  :laundry or :sweeping => 4
  :beds or :stoking     => 0
}

pub fn bench_foot(trade: Trade, bench: Int) -> Vec2 {
  room = workroom_of(trade)
  room.on_floor(mix(14, room.width() - 14, (F32(bench) + 0.5) / F32(bench_count(trade))), 0.16)
}

pub fn at_bench(trade: Trade, along: F32) -> Vec2 {
  benches = along * F32(bench_count(trade))
  bench_foot(trade, benches.to_int_clamped())
    + vec2((fract(benches) - 0.5) * (bench_width - 6), -bench_height)
}

pub fn at_store(good: Good, along: F32) -> Vec2 {
  claim if 0 <= along <= 1 { store_of(good).contains(result) }

  room = store_of(good)
  room.on_floor(mix(30, room.width() - 30, along), 0.14)
}

pub fn in_workroom(trade: Trade, along: F32, forward: F32) -> Vec2 {
  room = workroom_of(trade)
  room.on_floor(mix(14, room.width() - 14, along), mix(0.26, 0.98, forward))
}

// The mice sleep on shelves of matchboxes, and on the floor in front of them.
pub fn bunk(mouse: Size, mouse_count: Int) -> Vec2 {
  along = (F32(mouse) + 0.5) / F32(mouse_count)
  (room, share) = if along < 0.25 {
    (Room.west_garret, along * 4)
  } else if along < 0.75 {
    (Room.long_garret, along * 2 - 0.5)
  } else {
    (Room.east_garret, along * 4 - 3)
  }

  (x, row) = (mix(20, room.width() - 20, share), mouse % bunk_rows)
  if row < shelf_count {
    return room.on_floor(x, 0) - vec2(0, F32(row) * shelf_spacing + 1)
  }

  room.on_floor(x, 0.26 + F32(row - shelf_count) * 0.22)
}

pub fn at_seaside(along: F32, forward: F32) -> Vec2 {
  x = plan.house_width + mix(22, plan.garden_width - 8, along)
  vec2(x, mix(tree_foot.y + 5, seaside_front, forward))
}

// Stepping by these two irrational numbers spreads any run of points evenly over a square. The sand
// is about half as deep as it's wide, so it takes the back half of that square.
fn spread_towels(count: Size) -> List<Vec2> {
  var spread = List<Vec2>(), point = Vec2.zero()
  while spread.size < count {
    point = (point + vec2(0.7548777, 0.5698403)).map(fract)
    at = at_seaside(point.x, point.y * 2)
    if point.y < 0.5 and not is_in_the_way(at) { spread.push(at) }
  }

  spread
}

// Whether a mouse that stood here would be on the path, or would hide any of the pool.
fn is_in_the_way(at: Vec2) -> Bool {
  from_pool = (at - vec2(0, 6) - pool_center) / (pool_size / 2 + vec2(7, 9))
  from_pool.length() < 1 or (at.x - tree_foot.x).abs() < path_width / 2 + 2
}
