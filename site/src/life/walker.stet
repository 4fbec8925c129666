// How a mouse gets about: along the carpets, round the spiral stairs and up the furniture.
import math { tau }
import shading { Vec2, sign, vec2 }
import ./plan { floor_y, landing_depth, stair_radius, storey_at }

const lane_stride: F32 = 30
const waypoints_per_turn = 12

// Furniture is climbed from this far forward on the floor.
const climbing_depth: F32 = 0.27

data Waypoint { at: Vec2, is_on_stairs: Bool = false, pause: F32 = 0 }

// `lane` is from -1 to 1, and keeps each mouse a little to one side of the others. `pause` is how
// many seconds it still has to stand and work.
pub type Walker {
  pub readonly at: Vec2,
  pub readonly heading: Vec2 = vec2(1, 0),
  pub readonly distance_walked: F32 = 0,
  pub readonly pause: F32 = 0,
  pub readonly pauses_made: Size = 0,
  lane: F32,
  route: List<Waypoint> = [],
  next: Size = 0,
}
  // A mouse that has come to the end of its route is standing at its last stop.
  claim @next <= @route.size and (@next < @route.size or identical(@at, @last_stop()))
  // Only walking moves a mouse.
  claim every method except [walk] { identical(@at, old @at) }

pub fn Walker.new(at: Vec2, lane: F32) -> Walker { Walker { at, lane } }

pub fn Walker.is_walking(self) -> Bool { @pause == 0 and @next < @route.size }

pub fn Walker.is_on_stairs(self) -> Bool { @route.get(@next)?.is_on_stairs == true }

pub fn Walker.has_finished(self) -> Bool { @pause == 0 and @next == @route.size }

pub fn Walker.stops_ahead(self) -> List<Vec2> { @route[@next..].map(waypoint => waypoint.at) }

pub fn Walker.walk(edit self, seconds: F32, speed: F32) {
  claim identical(@last_stop(), old @last_stop())

  if @pause > 0 {
    @pause = max(@pause - seconds, 0)
    return
  }

  var reach = seconds * speed
  while reach > 0 and @is_walking() {
    goal = @route[@next]
    gap = (goal.at - @at).length()
    if gap > 0.01 { @heading = (goal.at - @at) / gap }
    @distance_walked += min(gap, reach)
    if gap > reach {
      @at += @heading * reach
      return
    }

    reach -= gap
    (@at, @pause) = (goal.at, goal.pause)
    if goal.pause > 0 { @pauses_made += 1 }
    @next += 1
  }
}

// Drops the rest of the route, except that a mouse on the stairs goes on to the next landing.
pub fn Walker.start_afresh(edit self) {
  var kept = List<Waypoint>()
  for waypoint in @route[@next..] {
    if not waypoint.is_on_stairs { break }
    kept.push(waypoint)
    if is_landing(waypoint.at) { break }
  }

  (@route, @next, @pause, @pauses_made) = (kept, 0, 0, 0)
}

// Adds a trip to the end of the route, and a pause when it's over.
pub fn Walker.then_go_to(edit self, goal: Vec2, pause: F32 = 0) {
  claim identical(@last_stop(), goal)

  @route.push(Waypoint { at: floor_under(@last_stop()) })
  (from, to) = (storey_at(@last_stop().y), storey_at(goal.y))
  if from != to {
    stair = best_stair(@last_stop().x, goal.x)
    @add_crossing(vec2(stair, floor_y(from, landing_depth)))
    for step in 1..=(to - from).abs() * waypoints_per_turn {
      @add_stair_step(stair, from, to, step)
    }
  }

  @add_crossing(floor_under(goal))
  @route.push(Waypoint { at: goal, pause })
}

pub fn Walker.last_stop(self) -> Vec2 { @route.last()?.at else @at }

// Mice keep to the right, and all of them follow the same bends, which is what wears the carpets
// into paths.
fn Walker.add_crossing(edit self, goal: Vec2) {
  (start, storey) = (@last_stop().x, storey_at(goal.y))
  east = sign(goal.x - start)
  for k in 1..((goal.x - start).abs() / lane_stride).to_int_clamped() {
    x = start + east * F32(k) * lane_stride
    bend = (x * 0.034 + F32(storey) * 2.1 + east).sin() * 0.06
    @route.push(Waypoint {
      at: vec2(x, floor_y(storey, 0.62 + east * 0.17 + bend + @lane * 0.055)),
    })
  }

  @route.push(Waypoint { at: goal })
}

// Those going up take the outside of the stairs.
fn Walker.add_stair_step(edit self, stair: F32, from: Int, to: Int, step: Int) {
  down = sign(F32(to - from))
  turns = down * F32(step) / F32(waypoints_per_turn)
  outward =
    vec2(-(turns * tau).sin() * (0.92 - down * 0.24 + @lane * 0.14), (turns * tau).cos() - 1)
  landing = vec2(stair, floor_y(from, landing_depth) + turns * plan.storey_height)
  @route.push(Waypoint { at: landing + outward * stair_radius, is_on_stairs: true })
}

fn is_landing(at: Vec2) -> Bool { (at.y - floor_y(storey_at(at.y), landing_depth)).abs() < 0.5 }

fn floor_under(at: Vec2) -> Vec2 {
  vec2(at.x, max(at.y, floor_y(storey_at(at.y), climbing_depth)))
}

fn best_stair(from: F32, to: F32) -> F32 {
  [west, east] = plan.stairs
  if (from - west).abs() + (to - west).abs() <= (from - east).abs() + (to - east).abs() {
    west
  } else {
    east
  }
}
