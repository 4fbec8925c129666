// A spot is somewhere that holds one thing: a place at a table, a layer of a bed, a gap in a grate
// or a patch of floor. It's a chore whenever it wants something brought or cleared away.
import ./ringing { Loudness, Place }
import ./tolerance
import ./trades { Good, Trade }

// A spot goes round these in order, except that soot lands on a bare one already `used`.
pub table State | is_filled: Bool | is_chore: Bool {
  bare          | false           | false
  wanting       | false           | true
  fresh         | true            | false
  used          | true            | true
}

// `bell` is where its room's bells hang, `age` is how many times its chore has rung, and
// `claimant` is the mouse who's seeing to it. The rules have no clock, so life/waits.stet does the
// timing for the daybook.
pub data Spot {
  good: Good,
  bell: Place,
  is_urgent: Bool,
  state: State = :bare,
  loudness: Loudness = 0,
  age: Size = 0,
  claimant: Size? = none,
}

// Wherever the cloth has been, a chore rings between half as hard as usual and just as hard.
pub spec fn Spot.rings_as_its_age_allows(self) -> Bool {
  @halved_at(@age) <= @loudness <= @in_full_at(@age)
}

// These are written out apart from ringing.stet, so that the claims don't share its slips.
pub spec fn Spot.in_full_at(self, age: Int) -> Int {
  min(if @is_urgent { age * 120 } else { age * 45 }, 14_000)
}

pub spec fn Spot.halved_at(self, age: Int) -> Int {
  min(if @is_urgent { age * 60 } else { age * 45 / 2 }, 14_000)
}

pub spec fn Spot.is_same_place_as(self, other: Spot) -> Bool {
  @good == other.good and @bell == other.bell and @is_urgent == other.is_urgent
}

pub fn Spot.holds(self, good: Good) -> Bool {
  claim result == (@good == good and @state is :fresh | :used)

  @good == good and @state.is_filled
}

pub fn Spot.is_neglected(self) -> Bool {
  claim result == (@state is :wanting | :used and @claimant is none)

  @state.is_chore and @claimant is none
}

// `muffled` is where the cloth is, if it's anywhere.
pub fn Spot.next_loudness(self, muffled: Place?) -> Loudness {
  claim result > @loudness or result == ringing.loudest

  // It builds up gradually, so that no mouse is called by a chore's first ring. Only taking the
  // cloth off makes it jump, and then just to where it would have been.
  claim result - max(@loudness, @in_full_at(@age)) < tolerance.keenest

  // Away from the cloth, it goes by its age alone.
  claim if muffled != @bell and @rings_as_its_age_allows() { result == @in_full_at(@age + 1) }

  // Under the cloth it's halved, unless it was that loud already, and then it barely grows.
  claim if muffled == @bell and @loudness < @halved_at(@age + 1) { result == @halved_at(@age + 1) }
  claim if muffled == @bell and @loudness >= @halved_at(@age + 1) { result <= @loudness + 1 }

  ringing.louder(@loudness, @age, @is_urgent, muffled == @bell)
}

pub proof fn urgent_chores_grow_loud_faster(urgent: Spot, everyday: Spot) {
  require urgent.is_urgent and not everyday.is_urgent and urgent.loudness == everyday.loudness
  require urgent.loudness == urgent.in_full_at(urgent.age)
  require everyday.loudness == everyday.in_full_at(everyday.age)
  claim urgent.next_loudness(none) > everyday.next_loudness(none)
    or everyday.next_loudness(none) == ringing.loudest
}

pub fn Spot.trade(self) -> Trade {
  claim if @state is :wanting | :used { result == trades.whose_work(@good, @state == :used) }

  if @state == :used { @good.cleared_by } else { @good.brought_by }
}
