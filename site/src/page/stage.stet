// The canvas, and what the pointer and the keys do on it.
import browser
import graphics
import shading { Vec2, vec2 }
import extra/gestures { Motion }
import extra/zoomable/buttons
import ../life/plan { Room }
import ./lens { Lens, closest_zoom }
import ./running

// A drag spills again each time that it has gone this far through the house.
const spill_spacing: F32 = 30

pub var screen: HTMLCanvasElement? = none
pub var lens = Lens()
var pointers = gestures.Pointers.new()

// While the viewer holds the soot scuttle, a press spills and doesn't pan.
pub var has_scuttle = false
var last_spill: Vec2? = none

pub fn toggle_scuttle() { @has_scuttle = not @has_scuttle }

pub fn fit_to(canvas: HTMLCanvasElement) {
  graphics.resize_to_display(canvas)
  size = vec2(F32(canvas.client_width), F32(canvas.client_height))
  if size != @lens.window { @lens.resize(size.x, size.y) }
}

fn under(event: PointerEvent) -> Vec2 { @lens.to_house(vec2(F32(event.x), F32(event.y))) }

fn press(event: PointerEvent) {
  if @has_scuttle { spill(under(event)) } else { @pointers.press(event) }
}

fn move(event: PointerEvent) {
  if @last_spill is some(last) and (under(event) - last).length() > spill_spacing {
    spill(under(event))
  }

  if @pointers.move(event) is some(motion) { @lens.follow(motion) }
}

fn lift(event: PointerEvent) {
  @last_spill = none
  @pointers.lift(event)
}

fn cancel(event: PointerEvent) {
  @last_spill = none
  @pointers.cancel(event)
}

fn spill(at: Vec2) {
  running.give(:soot(at))
  @last_spill = at
}

// With the scuttle, Enter spills in the middle of the window.
fn press_key(event: KeyEvent) {
  if event.key == "Enter" and @has_scuttle { running.give(:soot(@lens.to_house(@lens.window / 2))) }
  canvas = @screen else return
  motion = gestures.key(event, F64(canvas.client_width), F64(canvas.client_height)) else return
  event.prevent_default()
  @lens.follow(motion)
}

pub view Stage() {
  <div class="stage" class.spilling={@has_scuttle}>
    <canvas
      role="img"
      aria-label="A dollhouse, cut open, with mice running from room to room."
      tabindex="0"
      on.mount={@screen = element}
      on.keydown={press_key(event)}
      on.pointerdown={press(event)}
      on.pointermove={move(event)}
      on.pointerup={lift(event)}
      on.pointercancel={cancel(event)}
      on.wheel.prevent={@lens.follow(gestures.wheel(event, always_zooms: true))}
    ></canvas>
    <RoomNames/>
    if @has_scuttle {
      <p class="hint">"Press or drag in any room to spill soot."</p>
    }
    <buttons.Buttons
      can_zoom_in={@lens.zoom < closest_zoom}
      can_zoom_out={@lens.zoom > 1}
      on.zoom={@lens.zoom_by(F32(value))}
    />
  </div>
}

// The names are lettered along the joists, in the house's own units.
view RoomNames() {
  live camera = @lens.camera()

  <svg
    class="room-names"
    aria-hidden="true"
    viewBox="{@camera.top_left.x} {@camera.top_left.y} {@camera.size.x} {@camera.size.y}"
  >
    for room in Room.all {
      <text x="{room.middle()}" y="{plan.floor_y(room.storey, 1) + 7.2}">{room.title}</text>
    }
  </svg>
}
