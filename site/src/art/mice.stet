// Draws the mice. Each is one quad, painted a part at a time from the tail to the load.
import shading { Quad, Rgb, Rgba, Vec2, black, direction, random, rgb, transparent, vec2, white }
import ../life/mouse { Mouse }
import ../life/world { World }
import ../rules/servant { Job }
import ../rules/trades { Trade }
import ./paint { Paint, color_of, cover, to_box, to_line, to_oval }
import ./sky { Look }

const undyed: Paint = 0xe4dccc
const pink: Paint = 0xe8a0a0
const straw: Paint = 0xf8e080
const furs: [Paint; 5] = [0xa8988c, 0x94887c, 0xb89c7c, 0x8c7460, 0xc4b8ac]

pub table dye_of(trade: Trade) -> Paint {
  :cooking  => 0xff5230
  :dishes   => 0x28c8f8
  :beds     => 0xff80d0
  :laundry  => 0x8c6cff
  :stoking  => 0xffcc20
  :sweeping => 0x3ce070
}

claim every one: Trade {
  every other: Trade { one == other or dye_of(one) != dye_of(other) }
}

pub type Pose = standing | running | scrubbing | asleep

pub type Load =
  | nothing
  | clean_plate
  | dinner
  | dirty_plate
  | sheet
  | dirty_sheet
  | coal
  | cinder
  | soot
  | sun_hat

// `facing` is 1 for east and -1 for west, and `phase` is the angle that its stride or its breathing
// has reached. `dye` shows in the apron in proportion to `skill`.
pub data Sprite {
  at: Vec2,
  facing: F32,
  phase: F32,
  pose: Pose,
  load: Load,
  fur: Paint,
  dye: Paint,
  skill: F32,
  opacity: F32,
}

// They're sorted so that the nearer mice are drawn last.
pub fn sprites(world: World, time: F32, spotlight: Trade?) -> List<Sprite> {
  var all = List<Sprite>()
  for k, body in world.mice {
    if not body.is_out_of_sight() { all.push(sprite_of(world, k, time, spotlight)) }
  }

  all.sort_by(sprite => sprite.at.y)
  all
}

fn sprite_of(world: World, k: Size, time: F32, spotlight: Trade?) -> Sprite {
  require k < world.mice.size
  claim result.dye == dye_of(world.mice[k].trade)
  claim identical(result.at, world.mice[k].walker.at)

  body = world.mice[k]
  pose = pose_of(body)
  phase = match pose {
    :running => body.walker.distance_walked * 0.42
    :scrubbing => time * 16
    :standing | :asleep => time * 1.7
  }

  Sprite {
    at: body.walker.at,
    facing: facing_of(body, k),
    phase: phase + F32(k % 61),
    pose,
    load: if world.household.servants[k].job is some(job) {
      load_of(job, body)
    } else if body.purpose == :vacationing {
      :sun_hat
    } else {
      :nothing
    },
    fur: furs[k % 7 % furs.size],
    dye: dye_of(body.trade),
    skill: body.skill,
    opacity: if spotlight is some(trade) and not world.is_one_of(k, trade) { 0.1 } else { 1 },
  }
}

fn pose_of(body: Mouse) -> Pose {
  if body.walker.is_walking() { return :running }
  match body.purpose {
    :working => :scrubbing
    :sleeping => :asleep
    else => :standing
  }
}

fn facing_of(body: Mouse, k: Size) -> F32 {
  is_east = if body.walker.has_finished() { random(k) < 0.5 } else { body.walker.heading.x >= 0 }
  if is_east { 1 } else { -1 }
}

// A load changes at the bench, where a plate is filled or washed and a cinder is blacked.
fn load_of(job: Job, body: Mouse) -> Load {
  if not job.stage.is_carrying { return :nothing }
  is_past_bench = body.walker.pauses_made > 0
  is_dirty = job.stage.is_clearing and not is_past_bench
  match job.good {
    :plate if is_dirty => :dirty_plate
    :plate => if is_past_bench and not job.stage.is_clearing { :dinner } else { :clean_plate }
    :sheet => if is_dirty { :dirty_sheet } else { :sheet }
    :coal => if is_dirty { :cinder } else { :coal }
    :soot => :soot
  }
}

pub fn Sprite.quad(self) -> Quad {
  height: F32 = if @pose == :asleep { 8 } else { 16.5 }
  Quad.rectangle(@at + vec2(0, 1.5 - height / 2) * @size(), vec2(14, height) * @size(), 0)
}

// They're curled up small when they sleep, so that more of each shows on the crowded shelves.
fn Sprite.size(self) -> F32 {
  if @pose == :asleep { 1 } else { 1.18 }
}

// A pixel that's being painted. `at` is measured from the mouse's feet, forward and up, and `color`
// is premultiplied.
data Brush { at: Vec2, pixel_size: F32, color: Rgba = transparent }

// Each part has a darker edge, which keeps one mouse distinct from the next in a crowd.
fn Brush.part(edit self, distance: F32, color: Rgb) {
  edge = cover(-distance - 0.22, @pixel_size) * (0.6 - min(@pixel_size, 1) * 0.3)
  @color = @color.mix((color * (1 - edge)).opaque(), cover(distance, @pixel_size))
}

fn Brush.oval(edit self, x: F32, y: F32, half_width: F32, half_height: F32, color: Rgb) {
  @part(to_oval(@at - vec2(x, y), vec2(half_width, half_height)), color)
}

pub fn Sprite.color_at(self, at: Vec2, look: Look) -> Rgba {
  var brush = Brush {
    at: (at - @at) * vec2(@facing, -1) / @size(),
    pixel_size: look.pixel_size / @size(),
  }

  shadow = cover(to_oval(brush.at, vec2(3.4, 1)), 1) * 0.4
  apron = color_of(undyed).mix(color_of(@dye), @skill.sqrt())
  if @pose == :asleep { @paint_asleep(edit brush, apron) } else { @paint_awake(edit brush, apron) }

  // The mice are lit more kindly than their rooms, so that the aprons can be told apart at night.
  night_light = if @pose == :asleep { rgb(0.3, 0.3, 0.42) } else { rgb(0.88, 0.78, 0.7) }
  lit = brush.color * night_light.mix(white, 1 - look.darkness).opaque()
  (lit + black.with_alpha(shadow * (1 - lit.a))) * @opacity
}

fn Sprite.paint_asleep(self, edit brush: Brush, apron: Rgb) {
  brush.oval(-0.7, 1.7, 3, 1.9 + @phase.sin() * 0.15, apron * 0.62)
  brush.at += vec2(-1.1, 5.5)
  @paint_head(edit brush, eye_height: 0.1)
}

fn Sprite.paint_awake(self, edit brush: Brush, apron: Rgb) {
  (lean, stride, sway) = match @pose {
    :running => (F32(0.2), @phase.sin(), F32(0))
    :scrubbing => (F32(0.15), F32(0), @phase.sin() * 0.16)
    else => (F32(0), F32(0), @phase.sin() * 0.04)
  }

  brush.oval(0.3 + stride * 1.6, 0.3, 1, 0.45, color_of(pink))
  brush.oval(0.3 - stride * 1.6, 0.3, 1, 0.45, color_of(pink))
  tail_y = 1.5 + (brush.at.x * 0.9 + @phase).sin() * 0.4 + (brush.at.x + 2).powi(2) * 0.1
  brush.part(max((brush.at.y - tail_y).abs() - 0.3, (brush.at.x + 4).abs() - 2.3), color_of(pink))

  brush.at = (brush.at - vec2(0, stride.abs() * 0.7)).rotate(direction(lean + sway))
  brush.oval(-0.2, 3.5, 2.4, 3, color_of(@fur))
  brush.part(to_apron(brush.at), apron * (0.8 + brush.at.y * 0.06))
  brush.part(max((brush.at.y - 4).abs() - 0.3, (brush.at.x + 0.3).abs() - 2.6), apron * 0.5 + 0.5)

  paw = if @load is :nothing | :sun_hat { vec2(2.4 + stride * 0.6, 4) } else { vec2(1.9, 10.4) }
  brush.part(to_line(brush.at, vec2(0.3, 5.2), paw) - 0.48, color_of(@fur))
  @paint_head(edit brush, eye_height: 0.32)
  paint_load(edit brush, @load)
}

fn to_apron(at: Vec2) -> F32 {
  max((at.x - 0.2).abs() - (3.3 - at.y * 0.27), (at.y - 3.4).abs() - 2.6 + (at.x * 0.2).powi(2))
}

fn Sprite.paint_head(self, edit brush: Brush, eye_height: F32) {
  fur = color_of(@fur)
  snout =
    to_line(brush.at, vec2(0.7, 7.3), vec2(3.1, 6.8)) - (1.75 - max(brush.at.x - 0.6, 0) * 0.45)
  brush.oval(0.9, 9.1, 1.1, 1.2, fur * 0.7)
  brush.part(snout, fur)
  brush.oval(-0.6, 8.8, 1.45, 1.5, fur)
  brush.oval(-0.5, 8.7, 0.9, 0.95, color_of(pink))
  brush.oval(3.5, 6.8, 0.42, 0.42, color_of(0xd06878))
  brush.oval(1.7, 7.5, 0.32, eye_height, black)
}

fn paint_load(edit brush: Brush, load: Load) {
  match load {
    :nothing => {}
    :sun_hat => {
      brush.oval(0.6, 9.9, 1.8, 1.4, color_of(straw))
      brush.oval(0.6, 9.3, 3.7, 0.6, color_of(straw))
    }
    :clean_plate | :dinner | :dirty_plate => {
      brush.oval(
        0,
        10.9,
        3,
        0.9,
        color_of(if load == :dirty_plate { 0xb8b098 } else { paint.linen }),
      )
      if load == :dinner { brush.oval(0, 11.8, 1.8, 1.2, color_of(0xe89830)) }
      if load == :dirty_plate { brush.oval(0.3, 11, 1.5, 0.45, color_of(paint.walnut)) }
    }
    :sheet => brush.part(to_box(brush.at - vec2(0, 11.3), vec2(3.2, 1), 0.7), color_of(paint.linen))
    :dirty_sheet => brush.oval(0, 11.9, 2.7, 1.7 + (brush.at.x * 3).sin() * 0.2, color_of(0xa89c88))
    :coal | :cinder | :soot => {
      brush.oval(-0.3, 12, 2, 1.9, color_of(if load == :cinder { 0xa8a4a4 } else { paint.pitch }))
      if load == :coal { brush.oval(0.2, 12.6, 0.8, 0.6, color_of(0x8890a8)) }
      if load == :soot { brush.oval(-0.3, 10.6, 2.8, 0.7, color_of(paint.copper)) }
    }
  }
}
