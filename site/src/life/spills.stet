// Soot that falls on the floors.
import shading { Vec2 }
import ../rules/household { Household }
import ./layout { Layout }
import ./luck { Luck }
import ./plan

pub const cloud_seconds: F32 = 2.2
const spill_radius: F32 = 58

// The cloud that a spill raises, which is only for show.
pub data Cloud { at: Vec2, age: F32 = 0 }

pub type Spills { pub readonly clouds: List<Cloud> = [] }

pub fn Spills.new() -> Spills { Spills {} }

// No floor has any soot on it.
pub fn is_clean(household: Household) -> Bool { not household.spots.any(spot => spot.holds(:soot)) }

// Returns whether any fell. It lands on the floor below `at`, thickest in the middle, and doesn't
// go through walls.
pub fn Spills.spill(
  edit self,
  at: Vec2,
  edit household: Household,
  layout: Layout,
  edit luck: Luck,
) -> Bool {
  room = plan.room_at(at) else return false
  floor = layout.find(room, :floor)
  left_before = household.in_store(:soot)
  for patch in floor.first..floor.end {
    reach = spill_radius * luck.between(0.55, 1)
    if (layout.sites[patch].at.x - at.x).abs() < reach { household.drop_soot(patch) }
  }

  if household.in_store(:soot) == left_before { return false }
  @clouds.push(Cloud { at })
  true
}

pub fn Spills.settle_for(edit self, seconds: F32) {
  for edit cloud in @clouds { cloud.age += seconds }
  @clouds.retain(cloud => cloud.age < cloud_seconds)
}
