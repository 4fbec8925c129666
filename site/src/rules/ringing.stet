// How loud a bell is, and how much of that reaches a mouse somewhere else in the house.
import ./tolerance { Level }

pub const loudest = 14_000
pub const storey_count = 6
pub const farthest_east = 1600

// What a neglected chore adds to its ringing in one tick.
const impatience = 45
const urgent_impatience = 120

const toll_per_storey = 260

pub type Loudness = Int where 0 <= it <= loudest

// Storeys are counted down from the attic.
pub type Storey = Int where 0 <= it < storey_count
pub type Easting = Int where 0 <= it <= farthest_east
pub data Place { storey: Storey, x: Easting }

// How hard a chore rings on its next tick, when it has rung for `age` and has reached `loudness`.
// A cloth halves it, but never quiets it, and leaves its limit alone so that it's still answered.
pub fn louder(loudness: Loudness, age: Size, is_urgent: Bool, is_muffled: Bool) -> Loudness {
  claim result > loudness or result == loudest

  built_up = (age + 1) * (if is_urgent { urgent_impatience } else { impatience })
  due = if is_muffled { built_up / 2 } else { built_up }
  min(max(due, loudness + 1), loudest)
}

// The ringing that reaches `listener` from a bell.
pub fn heard(loudness: Loudness, bell: Place, listener: Place) -> Loudness {
  claim result <= loudness
  claim (result == loudness) == (bell == listener or loudness == 0)

  // No mouse is so far away, or so dull, that it can ignore a chore forever.
  claim if loudness == loudest {
    every level: Level { result > level }
  }

  toll = (bell.x - listener.x).abs() + (bell.storey - listener.storey).abs() * toll_per_storey
  max(loudness - toll, 0)
}

pub proof fn fades_with_distance(loudness: Loudness, bell: Place, near: Place, far: Place) {
  require (far.x - bell.x).abs() >= (near.x - bell.x).abs()
  require (far.storey - bell.storey).abs() >= (near.storey - bell.storey).abs()
  claim heard(loudness, bell, far) <= heard(loudness, bell, near)
}

expect heard(5000, Place { storey: 4, x: 300 }, Place { storey: 1, x: 700 }) == 3820
expect heard(5000, Place { storey: 1, x: 700 }, Place { storey: 4, x: 300 }) == 3820
expect heard(100, Place { storey: 0, x: 0 }, Place { storey: 5, x: 0 }) == 0
