// What the viewer's pointers do on the picture. While the scuttle is held, a lone pointer spills,
// and doesn't pan or pick a mouse. Each event comes with the point of the house that's under it.
import browser
import shading { Vec2 }
import extra/gestures { Motion, Pointers }
import ./scuttle { Scuttle }

pub type Gesture = nothing | spill(List<Vec2>) | steer(Motion) | pick(Vec2)

// Only these methods change the pointers or the scuttle, so the two hear of the same events.
pub type Hand { pointers: Pointers = Pointers.new(), scuttle: Scuttle = Scuttle() }

pub fn Hand.new() -> Hand { Hand {} }

pub fn Hand.has_scuttle(self) -> Bool { @scuttle.is_held }

pub fn Hand.toggle_scuttle(edit self) {
  // What's left of a press that was spilling mustn't pan, or count as a click on a mouse.
  if @scuttle.pointer() is not none { @cancel_all() }
  @scuttle.toggle()
}

// Another button may open a menu, and then its release is never heard.
pub fn Hand.press(edit self, event: PointerEvent, at: Vec2) -> Gesture {
  if event.button != 0 { return :nothing }
  @pointers.press(event)
  :spill(@scuttle.press(event, at, @pointers.count() == 1))
}

pub fn Hand.move(edit self, event: PointerEvent, at: Vec2) -> Gesture {
  if not is_pressed(event) {
    @cancel(event)
    return :nothing
  }

  motion = @pointers.move(event)
  if @scuttle.pointer() is not none { return :spill(@scuttle.drag(event, at)) }
  if motion is some(way) { :steer(way) } else { :nothing }
}

// Only a mouse or a pen can move without pressing. Not every browser gives a mouse a pressure.
fn is_pressed(event: PointerEvent) -> Bool {
  if event.touch { return true }
  browser.event_of(event.handle)?.as<MouseEvent>() is some(own) and (own.buttons & 1) == 1
}

pub fn Hand.lift(edit self, event: PointerEvent, at: Vec2) -> Gesture {
  was_tap = @pointers.lift(event)
  if @scuttle.pointer() == event.id { return :spill(@scuttle.stop()) }
  if was_tap { :pick(at) } else { :nothing }
}

// A whole click that's made by a key.
pub fn Hand.click(self, at: Vec2) -> Gesture {
  if @scuttle.is_held { :spill([at]) } else { :pick(at) }
}

pub fn Hand.cancel(edit self, event: PointerEvent) {
  if @scuttle.pointer() == event.id { _ = @scuttle.stop() }
  @pointers.cancel(event)
}

pub fn Hand.cancel_all(edit self) {
  _ = @scuttle.stop()
  @pointers = Pointers.new()
}
