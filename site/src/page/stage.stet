// The canvas, and what the pointer and the keys do on it.
import browser
import graphics
import shading { vec2 }
import extra/gestures { Motion }
import extra/zoomable/buttons
import ../life/plan { Room }
import ./lens { Lens, closest_zoom }

pub var screen: HTMLCanvasElement? = none
pub var lens = Lens()
var pointers = gestures.Pointers.new()

pub fn fit_to(canvas: HTMLCanvasElement) {
  graphics.resize_to_display(canvas)
  size = vec2(F32(canvas.client_width), F32(canvas.client_height))
  if size != @lens.window { @lens.resize(size.x, size.y) }
}

fn press_key(event: KeyEvent) {
  canvas = @screen else return
  motion = gestures.key(event, F64(canvas.client_width), F64(canvas.client_height)) else return
  event.prevent_default()
  @lens.follow(motion)
}

pub view Stage() {
  <div class="stage">
    <canvas
      role="img"
      aria-label="A dollhouse, cut open, with mice running from room to room."
      tabindex="0"
      on.mount={@screen = element}
      on.keydown={press_key(event)}
      on.pointerdown={@pointers.press(event)}
      on.pointermove={if @pointers.move(event) is some(motion) { @lens.follow(motion) }}
      on.pointerup={@pointers.lift(event)}
      on.pointercancel={@pointers.cancel(event)}
      on.wheel.prevent={@lens.follow(gestures.wheel(event, always_zooms: true))}
    ></canvas>
    <RoomNames/>
    <buttons.Buttons
      can_zoom_in={@lens.zoom < closest_zoom}
      can_zoom_out={@lens.zoom > 1}
      on.zoom={@lens.zoom_by(F32(value))}
    />
  </div>
}

// The names are lettered along the joists, in the house's own units.
view RoomNames() {
  live camera = @lens.camera()

  <svg
    class="room-names"
    aria-hidden="true"
    viewBox="{@camera.top_left.x} {@camera.top_left.y} {@camera.size.x} {@camera.size.y}"
  >
    for room in Room.all {
      <text x="{room.middle()}" y="{plan.floor_y(room.storey, 1) + 7.2}">{room.title}</text>
    }
  </svg>
}
