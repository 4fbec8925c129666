// How much ringing a mouse can bear before it gets up and does something about it.

pub const keenest = 400
pub const dullest = 10_000

// These are for one tick, which is a tenth of a second. They're close enough that a mouse has to
// spend most of its time on a trade to stay good at it, which is what makes specialists.
const learned_by_practice = 11
const lost_by_disuse = 8

pub type Level = Int where keenest <= it <= dullest

// Practice wears `level` down, and disuse lets it grow back to what the mouse was born with.
pub type Tolerance { pub readonly level: Level, pub readonly inborn: Level }
  claim @level <= @inborn

pub fn Tolerance.new(inborn: Level) -> Tolerance {
  claim result.level == inborn and result.inborn == inborn

  Tolerance { level: inborn, inborn }
}

// The tolerance one tick later.
pub fn Tolerance.after_tick(self, is_practicing: Bool) -> Tolerance {
  claim result.inborn == @inborn
  claim if is_practicing { result.level < @level or result.level == keenest }
  claim if not is_practicing { result.level > @level or result.level == @inborn }

  level = if is_practicing {
    max(@level - learned_by_practice, keenest)
  } else {
    min(@level + lost_by_disuse, @inborn)
  }

  Tolerance { level, inborn: @inborn }
}
