// The soot scuttle, and which presses and drags spill from it. Each gives the places to spill at.
import shading { Vec2 }

// A drag spills again each time that it has gone this far through the house.
const spill_spacing: F32 = 30

// A press that began with the scuttle in hand, and is still going on.
data Pour { pointer: Int, last: Vec2 }

pub type Scuttle { pub readonly is_held: Bool = false, pour: Pour? = none }
  claim @is_held or @pour is none

pub fn Scuttle.new() -> Scuttle { Scuttle {} }

pub fn Scuttle.is_pouring(self, pointer: Int) -> Bool { @pour?.pointer == pointer }

pub fn Scuttle.toggle(edit self) {
  claim @is_held == not old @is_held and @pour is none

  @pour = none
  @is_held = not @is_held
}

pub fn Scuttle.press(edit self, pointer: Int, at: Vec2) -> List<Vec2> {
  claim result.size == if @is_held { 1 } else { 0 }

  if not @is_held { return [] }
  @pour = Pour { pointer, last: at }
  [at]
}

pub fn Scuttle.drag(edit self, pointer: Int, at: Vec2) -> List<Vec2> {
  claim result.is_empty() or (old @is_held and old @is_pouring(pointer))
  claim @pour?.pointer == old @pour?.pointer

  edit pour = @pour else return []
  if pour.pointer != pointer or (at - pour.last).length() <= spill_spacing { return [] }
  pour.last = at
  [at]
}

pub fn Scuttle.stop(edit self) {
  claim @pour is none and @is_held == old @is_held

  @pour = none
}
