// The soot scuttle, and which presses and drags spill from it. Each is given the point of the house
// that's under the pointer, and returns the points to spill at.
import shading { Vec2 }

// A drag spills again each time that it has gone this far through the house.
const spill_spacing: F32 = 30

// The first finger of a pinch may be this many milliseconds ahead of the second.
const finger_lead = 250.0

// A lone press that began with the scuttle in hand, and is still going on. A finger's soot is held
// back until it lifts, or drags on after its lead.
data Pour { pointer: Int, began: F64, last: Vec2, held_back: List<Vec2> }

pub type Scuttle { pub readonly is_held: Bool = false, pour: Pour? = none }
  claim @is_held or @pour is none

pub fn Scuttle.new() -> Scuttle { Scuttle {} }

// The pointer that's pouring.
pub fn Scuttle.pointer(self) -> Int? { @pour?.pointer }

pub fn Scuttle.toggle(edit self) {
  claim @is_held == not old @is_held and @pointer() is none

  @pour = none
  @is_held = not @is_held
}

// A press that isn't alone on the picture makes a pinch, and what was held back never falls.
pub fn Scuttle.press(edit self, event: PointerEvent, at: Vec2, is_alone: Bool) -> List<Vec2> {
  claim @is_held == old @is_held
  claim @pointer() == if @is_held and is_alone { some(event.id) } else { none }
  claim result.size == if @is_held and is_alone and not event.touch { 1 } else { 0 }

  @pour = none
  if not (@is_held and is_alone) { return [] }
  held_back: List<Vec2> = if event.touch { [at] } else { [] }
  @pour = Pour { pointer: event.id, began: event.time_stamp, last: at, held_back }
  if event.touch { [] } else { [at] }
}

pub fn Scuttle.drag(edit self, event: PointerEvent, at: Vec2) -> List<Vec2> {
  claim result.is_empty() or (@is_held and @pointer() == event.id)
  claim @is_held == old @is_held and @pointer() == old @pointer()

  edit pour = @pour else return []
  if pour.pointer != event.id or (at - pour.last).length() <= spill_spacing { return [] }
  pour.last = at
  pour.held_back.push(at)
  if event.touch and event.time_stamp - pour.began < finger_lead { return [] }
  replace(edit pour.held_back, [])
}

// Ends the pour, and returns what it had held back.
pub fn Scuttle.stop(edit self) -> List<Vec2> {
  claim result.is_empty() or (@is_held and old @pointer() is not none)
  claim @is_held == old @is_held and @pointer() is none

  pour = @pour.take() else return []
  pour.held_back
}
