// The canvas, and what the pointer and the keys do on it.
import browser
import graphics
import shading { Vec2, vec2 }
import extra/gestures { Motion }
import extra/zoomable/buttons
import ../life/plan { Room }
import ./card { Card }
import ./lens { Lens, closest_zoom, following_zoom }
import ./running
import ./scuttle { Scuttle }

// The lens closes in on a mouse that's picked, until the viewer zooms or drags it for themselves.
type Tracking = closing_in | keeping_up | off

pub var screen: HTMLCanvasElement? = none
pub var lens = Lens()
var pointers = gestures.Pointers.new()
var tracking = Tracking.off
var is_welcoming = true

// While the viewer holds the soot scuttle, a lone pointer spills and doesn't pan.
var scuttle = Scuttle()
pub live has_scuttle = @scuttle.is_held

task end_welcome {
  await sleep(20s)
  @is_welcoming = false
}

// A button that's let go in another window is never reported.
task end_drags_on_leaving {
  loop {
    await Window.wait_for(["blur"])
    end_drags()
  }
}

fn end_drags() {
  _ = @scuttle.stop()
  @pointers = gestures.Pointers.new()
}

pub fn toggle_scuttle() {
  // What's left of a press that was spilling mustn't pan, or count as a click on a mouse.
  if @scuttle.pointer() is not none { end_drags() }
  @scuttle.toggle()
}

pub fn fit_to(canvas: HTMLCanvasElement) {
  graphics.resize_to_display(canvas)
  size = vec2(F32(canvas.client_width), F32(canvas.client_height))
  if size != @lens.window { @lens.resize(size.x, size.y) }
}

pub fn track(at: Vec2, seconds: F32) {
  if @tracking == :off { return }
  @lens.glide_to(at, if @tracking == :closing_in { following_zoom } else { 1 }, seconds)
}

fn steer(motion: Motion) {
  @lens.follow(motion)
  @tracking = if motion.scale == 1.0 or @tracking == :off { :off } else { :keeping_up }
}

fn zoom_by(factor: F64) {
  middle = @lens.window.to_f64() / 2
  steer(Motion { x: middle.x, y: middle.y, scale: factor })
}

fn follow_mouse_at(at: Vec2) {
  running.follow_mouse_at(at)
  @tracking = :closing_in
}

fn under(event: PointerEvent) -> Vec2 { @lens.to_house(vec2(F32(event.x), F32(event.y))) }

// Another button may open a menu, and then its release is never heard.
fn press(event: PointerEvent) {
  if event.button != 0 { return }
  @pointers.press(event)
  spill(@scuttle.press(event, under(event), @pointers.count() == 1))
}

// Only a mouse or a pen can move without pressing. Not every browser gives a mouse a pressure.
fn is_pressed(event: PointerEvent) -> Bool {
  if event.touch { return true }
  browser.event_of(event.handle)?.as<MouseEvent>() is some(own) and (own.buttons & 1) == 1
}

fn move(event: PointerEvent) {
  if not is_pressed(event) { return cancel(event) }
  spill(@scuttle.drag(event, under(event)))
  if @pointers.move(event) is some(motion) and @scuttle.pointer() is none { steer(motion) }
}

fn lift(event: PointerEvent) {
  was_tap = @pointers.lift(event)
  if @scuttle.pointer() == event.id { return spill(@scuttle.stop()) }
  if was_tap { follow_mouse_at(under(event)) }
}

fn cancel(event: PointerEvent) {
  if @scuttle.pointer() == event.id { _ = @scuttle.stop() }
  @pointers.cancel(event)
}

fn spill(places: [Vec2]) {
  for at in places { running.give(:soot(at)) }
}

// Enter is a click in the middle of the window.
fn press_key(event: KeyEvent) {
  if event.key == "Enter" {
    middle = @lens.to_house(@lens.window / 2)
    if @has_scuttle { spill([middle]) } else { follow_mouse_at(middle) }
  }

  canvas = @screen else return
  motion = gestures.key(event, F64(canvas.client_width), F64(canvas.client_height)) else return
  event.prevent_default()
  steer(motion)
}

pub view Stage() {
  <div class="stage" class.spilling={@has_scuttle}>
    <canvas
      role="img"
      aria-label="A dollhouse, cut open, with mice running from room to room."
      tabindex="0"
      on.mount={@screen = element}
      on.keydown={press_key(event)}
      on.pointerdown={press(event)}
      on.pointermove={move(event)}
      on.pointerup={lift(event)}
      on.pointercancel={cancel(event)}
      on.wheel.prevent={steer(gestures.wheel(event, always_zooms: true))}
    ></canvas>
    if running.has_gpu == true { <RoomNames/> }
    <div class="aim"></div>
    if running.portrait is some(mouse) {
      <Card mouse={mouse} on.close={running.stop_following()}/>
    }
    if running.has_gpu == true { <Hint/> }
    <buttons.Buttons
      can_zoom_in={@lens.zoom < closest_zoom}
      can_zoom_out={@lens.zoom > 1}
      on.zoom={zoom_by(value)}
    />
  </div>
}

view Hint() {
  if @has_scuttle {
    <p class="hint">"Press or drag in any room to spill soot."</p>
  } else if @is_welcoming {
    <p class="hint">
      "Each mouse answers the bell that bothers it. Click one to follow it, or zoom in."
    </p>
  }
}

// The names are lettered along the joists, in the house's own units.
view RoomNames() {
  live camera = @lens.camera()

  <svg
    class="room-names"
    aria-hidden="true"
    viewBox="{@camera.top_left.x} {@camera.top_left.y} {@camera.size.x} {@camera.size.y}"
  >
    for room in Room.all {
      <text x="{room.middle()}" y="{plan.floor_y(room.storey, 1) + 7.2}">{room.title}</text>
    }
  </svg>
}
