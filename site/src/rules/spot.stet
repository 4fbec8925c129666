// A spot is somewhere that holds one thing: a place at a table, a layer of a bed, a gap in a grate
// or a patch of floor. It's a chore whenever it wants something brought or cleared away.
import ./ringing { Loudness, Place }
import ./tolerance
import ./trades { Good, Trade }

// A spot goes round these in order, except that soot lands on a bare one already `used`.
pub table State | is_filled: Bool | is_chore: Bool {
  bare          | false           | false
  wanting       | false           | true
  fresh         | true            | false
  used          | true            | true
}

// `bell` is where its room's bells hang, and `claimant` is the mouse who's seeing to it.
pub data Spot {
  good: Good,
  bell: Place,
  is_urgent: Bool,
  state: State = :bare,
  loudness: Loudness = 0,
  claimant: Size? = none,
}

pub spec fn Spot.is_same_place_as(self, other: Spot) -> Bool {
  @good == other.good and @bell == other.bell and @is_urgent == other.is_urgent
}

pub fn Spot.holds(self, good: Good) -> Bool {
  claim result == (@good == good and @state is :fresh | :used)

  @good == good and @state.is_filled
}

pub fn Spot.is_neglected(self) -> Bool {
  claim result == (@state is :wanting | :used and @claimant is none)

  @state.is_chore and @claimant is none
}

pub fn Spot.next_loudness(self) -> Loudness {
  claim result > @loudness or result == ringing.loudest

  // It builds up gradually, so that no mouse is called by a chore's first ring.
  claim result - @loudness < tolerance.keenest

  ringing.louder(@loudness, @is_urgent)
}

pub proof fn urgent_chores_grow_loud_faster(urgent: Spot, everyday: Spot) {
  require urgent.is_urgent and not everyday.is_urgent and urgent.loudness == everyday.loudness
  claim urgent.next_loudness() > everyday.next_loudness()
    or everyday.next_loudness() == ringing.loudest
}

pub fn Spot.trade(self) -> Trade {
  claim if @state is :wanting | :used { result == trades.whose_work(@good, @state == :used) }

  if @state == :used { @good.cleared_by } else { @good.brought_by }
}
