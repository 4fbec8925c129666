// Helpers for tests that work a household by hand.
import ./household { Household }
import ./ringing { Place }

pub const hall = Place { storey: 3, x: 600 }

pub fn ring_for(edit household: Household, ticks: Size) {
  for _ in 0..ticks { household.ring() }
}
