// Random numbers that a seed repeats.
import shading

pub type Luck { seed: u32 }

pub fn Luck.new(seed: u32) -> Luck { Luck { seed: seed *% 2_654_435_761 } }

// At least 0, and less than 1.
pub fn Luck.next(edit self) -> F32 {
  claim 0 <= result < 1

  @seed = @seed +% 1
  shading.random(@seed)
}

pub fn Luck.between(edit self, low: F32, high: F32) -> F32 { shading.mix(low, high, @next()) }
