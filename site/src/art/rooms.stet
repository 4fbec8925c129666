// The walls, floors and carpets. Each room is one quad, which its shader folds into an open box.
import shading { Quad, Rgb, Vec2, mix, noise, saturate, smoothstep, vec2 }
import ../life/plan { Room, floor_depth, storey_height, wall_height }
import ../rules/ringing { storey_count }
import ./paint { Paint, color_of, cover, in_staggered, masonry, to_box, to_stripe }

// How much narrower a room looks on each side at its back wall.
const inset: F32 = 12
const ceiling_height: F32 = 4
const door_height: F32 = 30

pub type Wall = stripes | sprigs | lattice | boards | tiles | bricks | stairwell

pub data Interior { top_left: Vec2, width: F32, wall: Wall, wall_paint: Paint, carpet: Paint }

// A room's walls, their color, and its carpet's. The carpets are dark, so that aprons show up.
pub table decor(room: Room) -> (Wall, Paint, Paint) {
  :west_garret or :long_garret or :east_garret => (:boards, 0x4c3830, 0x3c3448)
  :rose_bedroom                                => (:sprigs, 0xe8b8b4, 0x6a2c44)
  :nursery                                     => (:stripes, 0xf2dc9c, 0x2c5470)
  :blue_bedroom                                => (:lattice, 0xa4c0dc, 0x2a3868)
  :fern_bedroom                                => (:sprigs, 0xb4cca0, 0x28503c)
  :guest_room                                  => (:stripes, 0xc8b8dc, 0x443468)
  :library                                     => (:lattice, 0x5c8470, 0x682828)
  :breakfast_room                              => (:sprigs, 0xf4d0a0, 0x2c5450)
  :best_bedroom                                => (:lattice, 0xd8a0a8, 0x542850)
  :tea_room                                    => (:stripes, 0xacd4c8, 0x60303c)
  :banquet_hall                                => (:lattice, 0xa84048, 0x283060)
  :dining_room                                 => (:stripes, 0x7c9cb8, 0x642c2c)
  :front_parlor                                => (:sprigs, 0xdcc890, 0x2c4c38)
  :scullery                                    => (:tiles, 0xb0d0d4, 0x283454)
  :pantry                                      => (:boards, 0xd8c8a0, 0x204444)
  :kitchen                                     => (:tiles, 0xece0c4, 0x204444)
  :cinder_room or :coal_cellar                 => (:bricks, 0x94786c, 0x482434)
  :laundry                                     => (:bricks, 0xc4c0c8, 0x243c50)
  :linen_room                                  => (:boards, 0xb8c4d0, 0x243c50)
}

pub fn interiors() -> List<Interior> {
  var all = Room.all.map(room => {
    (wall, wall_paint, carpet) = decor(room)
    top_left = vec2(room.left, plan.ceiling_y(room.storey))
    Interior { top_left, width: room.width(), wall, wall_paint, carpet }
  })

  for stair in plan.stairs {
    for storey in 0..storey_count {
      all.push(Interior {
        top_left: vec2(stair - plan.stairwell_width / 2, plan.ceiling_y(storey)),
        width: plan.stairwell_width,
        wall: :stairwell,
        wall_paint: 0x3c4c5c,
        carpet: 0x642c34,
      })
    }
  }

  all
}

pub fn Interior.quad(self) -> Quad {
  size = vec2(@width, storey_height)
  Quad.rectangle(@top_left + size / 2, size, 0)
}

// `steps` is how much this point of the floor has been trodden.
pub fn Interior.color_at(self, at: Vec2, steps: F32, pixel_size: F32) -> Rgb {
  local = at - @top_left
  depth = (local.y - wall_height) / floor_depth
  floor = @floor_color(local, depth, steps, pixel_size)
  if @wall == :stairwell { return @stairwell_color(at, depth, floor, pixel_size) }

  // A side wall is seen at a slant, so how far in a pixel is says how far forward it is too.
  from_side = min(local.x, @width - local.x)
  side_depth = saturate(1 - from_side / inset)
  above_floor = wall_height + side_depth * floor_depth - local.y
  below_ceiling = local.y - ceiling_height * (1 - side_depth)

  var wall = @wall_color(vec2(local.x, above_floor), pixel_size)
  wall *= mix(1, 0.62, cover(from_side - inset, pixel_size))
  wall *= 0.7 + 0.3 * smoothstep(0, 12, below_ceiling)
  wall = wall.mix(color_of(paint.ivory) * 0.5, cover(below_ceiling, pixel_size))

  if has_door_near(at) {
    door = to_box(vec2((side_depth - 0.62) * inset, above_floor), vec2(3.2, door_height), 3)
    wall = wall.mix(color_of(paint.ivory) * 0.7, cover(door - 0.8, pixel_size))
    wall = wall.mix(floor * smoothstep(door_height * 1.6, -4, above_floor), cover(door, pixel_size))
  }

  shadow = 0.55 + 0.45 * smoothstep(0, 9, -above_floor)
  wall.mix(floor * shadow, cover(above_floor, pixel_size * (1 + side_depth * 2)))
}

// The only door in an outside wall is the one to the garden.
fn has_door_near(at: Vec2) -> Bool {
  at.x > inset and (at.x < plan.house_width - inset or plan.storey_at(at.y) == plan.ground_storey)
}

// A stairwell is open from top to bottom, with a narrow gallery across it at each storey.
fn Interior.stairwell_color(self, at: Vec2, depth: F32, floor: Rgb, pixel_size: F32) -> Rgb {
  roundness = 1 - ((at.x - @top_left.x) / @width * 2 - 1).powi(2) * 0.6
  wall = color_of(@wall_paint) * (masonry(at, vec2(14, 7), pixel_size) * roundness)
  from_gallery = ((depth - 0.62).abs() - 0.27) * floor_depth
  wall
    .mix(color_of(paint.oak), cover(from_gallery - 1.5, pixel_size))
    .mix(floor, cover(from_gallery, pixel_size))
}

// Here y runs up from the floor.
fn Interior.wall_color(self, at: Vec2, pixel_size: F32) -> Rgb {
  base = color_of(@wall_paint)
  pattern: F32 = match @wall {
    :boards => return base * masonry(vec2(at.y, at.x), vec2(140, 8), pixel_size)
    :tiles => return base * mix(1, masonry(at, vec2(7, 5), pixel_size), 0.6)
    :bricks | :stairwell => return base * masonry(at, vec2(11, 5), pixel_size)
    :stripes => cover(to_stripe(at.x, 9) - 1.8, pixel_size)
    :sprigs => cover(to_sprig(in_staggered(at, vec2(10, 8))), pixel_size)
    :lattice =>
      cover(min(to_stripe(at.x + at.y * 0.7, 9), to_stripe(at.x - at.y * 0.7, 9)) - 0.4, pixel_size)
  }

  panel = to_box(vec2(to_stripe(at.x, 16), at.y - 7), vec2(6, 3.6), 0.4).abs() - 0.3
  rail = (at.y - 13).abs() - 0.4
  wainscot = color_of(paint.ivory) * (0.8 - 0.25 * cover(min(panel, rail), pixel_size))
  base.mix(base * base * 0.9, pattern * 0.45).mix(wainscot, cover(at.y - 14, pixel_size))
}

fn to_sprig(at: Vec2) -> F32 { (at.abs() - 0.8).length() - 0.75 }

fn Interior.floor_color(self, local: Vec2, depth: F32, steps: F32, pixel_size: F32) -> Rgb {
  boards = if @wall is :tiles | :bricks {
    color_of(paint.stone) * (0.55 * masonry(local, vec2(16, 6), pixel_size))
  } else {
    color_of(paint.oak) * masonry(local, vec2(34, 3), pixel_size)
  }

  // The carpet runs right through the doorways.
  from_edge = (0.37 - (depth - 0.58).abs()) * floor_depth
  carpet = worn(@carpet_color(local, from_edge, pixel_size), local, steps, pixel_size)
  boards.mix(carpet, cover(-from_edge, pixel_size))
}

// First the pile fades, and then it rubs away in patches, down to the woven backing.
fn worn(pile: Rgb, local: Vec2, steps: F32, pixel_size: F32) -> Rgb {
  wear = steps / (steps + 55)
  threads = cover(min(to_stripe(local.x, 1.6), to_stripe(local.y, 1.1)) - 0.18, pixel_size)
  backing = color_of(0x9c8464) * (1 - threads * 0.45)
  patchiness = noise(local * vec2(0.3, 1.1)) * 0.3 - 0.15
  pile.mix(backing, wear * 0.3).mix(backing, smoothstep(0.4, 0.85, wear + patchiness) * 0.85)
}

fn Interior.carpet_color(self, local: Vec2, from_edge: F32, pixel_size: F32) -> Rgb {
  base = color_of(@carpet)
  inside = in_staggered(local + vec2(0, 1.5), vec2(14, 5.5)).abs()
  diamond = (inside.x * 0.45 + inside.y - 1.7).abs() - 0.35
  border = (from_edge - 1.8).abs() - 0.45
  gold = color_of(paint.brass)
  base
    .mix(base * 2, cover(max(diamond, 3.2 - from_edge), pixel_size) * 0.7)
    .mix(gold * 0.45, cover(border, pixel_size) * 0.7)
}
