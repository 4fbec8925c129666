// The canvas, and what the pointer and the keys do on it.
import browser
import graphics
import shading { Vec2, vec2 }
import extra/gestures { Motion }
import extra/zoomable/buttons
import ../life/plan { Room }
import ./card { Card }
import ./hand { Gesture, Hand }
import ./lens { Lens, closest_zoom, following_zoom }
import ./running

// The lens closes in on a mouse that's picked, until the viewer zooms or drags it for themselves.
type Tracking = closing_in | keeping_up | off

pub var screen: HTMLCanvasElement? = none
pub var lens = Lens()
var hand = Hand()
var tracking = Tracking.off
var is_welcoming = true

pub live has_scuttle = @hand.has_scuttle()

task end_welcome {
  await sleep(20s)
  @is_welcoming = false
}

// A button that's let go in another window is never reported.
task end_drags_on_leaving {
  loop {
    await Window.wait_for(["blur"])
    @hand.cancel_all()
  }
}

pub fn toggle_scuttle() { @hand.toggle_scuttle() }

pub fn fit_to(canvas: HTMLCanvasElement) {
  graphics.resize_to_display(canvas)
  size = vec2(F32(canvas.client_width), F32(canvas.client_height))
  if size != @lens.window { @lens.resize(size.x, size.y) }
}

pub fn track(at: Vec2, seconds: F32) {
  if @tracking == :off { return }
  @lens.glide_to(at, if @tracking == :closing_in { following_zoom } else { 1 }, seconds)
}

fn steer(motion: Motion) {
  @lens.follow(motion)
  @tracking = if motion.scale == 1.0 or @tracking == :off { :off } else { :keeping_up }
}

fn zoom_by(factor: F64) {
  middle = @lens.window.to_f64() / 2
  steer(Motion { x: middle.x, y: middle.y, scale: factor })
}

fn under(event: PointerEvent) -> Vec2 { @lens.to_house(vec2(F32(event.x), F32(event.y))) }

fn carry_out(gesture: Gesture) {
  match gesture {
    :nothing => {}
    :spill(places) => for at in places { running.give(:soot(at)) }
    :steer(motion) => steer(motion)
    :pick(at) => {
      running.follow_mouse_at(at)
      @tracking = :closing_in
    }
  }
}

// Enter is a click in the middle of the window.
fn press_key(event: KeyEvent) {
  if event.key == "Enter" { carry_out(@hand.click(@lens.to_house(@lens.window / 2))) }

  canvas = @screen else return
  motion = gestures.key(event, F64(canvas.client_width), F64(canvas.client_height)) else return
  event.prevent_default()
  steer(motion)
}

pub view Stage() {
  <div class="stage" class.spilling={@has_scuttle}>
    <canvas
      role="img"
      aria-label="A dollhouse, cut open, with mice running from room to room."
      tabindex="0"
      on.mount={@screen = element}
      on.keydown={press_key(event)}
      on.pointerdown={carry_out(@hand.press(event, under(event)))}
      on.pointermove={carry_out(@hand.move(event, under(event)))}
      on.pointerup={carry_out(@hand.lift(event, under(event)))}
      on.pointercancel={@hand.cancel(event)}
      on.wheel.prevent={steer(gestures.wheel(event, always_zooms: true))}
    ></canvas>
    if running.has_gpu == true { <RoomNames/> }
    <div class="aim"></div>
    if running.portrait is some(mouse) {
      <Card mouse={mouse} on.close={running.stop_following()}/>
    }
    if running.has_gpu == true { <Hint/> }
    <buttons.Buttons
      can_zoom_in={@lens.zoom < closest_zoom}
      can_zoom_out={@lens.zoom > 1}
      on.zoom={zoom_by(value)}
    />
  </div>
}

view Hint() {
  if @has_scuttle {
    <p class="hint">"Press or drag in any room to spill soot."</p>
  } else if @is_welcoming {
    <p class="hint">
      "Each mouse answers the bell that bothers it. Click one to follow it, or zoom in."
    </p>
  }
}

// The names are lettered along the joists, in the house's own units.
view RoomNames() {
  live camera = @lens.camera()

  <svg
    class="room-names"
    aria-hidden="true"
    viewBox="{@camera.top_left.x} {@camera.top_left.y} {@camera.size.x} {@camera.size.y}"
  >
    for room in Room.all {
      <text x="{room.middle()}" y="{plan.floor_y(room.storey, 1) + 7.2}">{room.title}</text>
    }
  </svg>
}
