// Keeps the world going, and draws it on each frame.
import browser
import gpu
import shading { Vec2 }
import widgets/toasts
import ../art/scene { Scene }
import ../life/census { Census, take_census }
import ../life/chronicle { charted_ticks }
import ../life/daybook { Daybook, Sample, read_daybook }
import ../life/plan { Room }
import ../life/portrait { Portrait, mouse_near, portrait_of }
import ../life/staff { Staff, mouse_count }
import ../life/whims { Whims }
import ../life/world { Order, World, tick_seconds }
import ../rules/trades { Trade }
import ./chimes
import ./stage

// The first picture is of a house that has just begun to stir.
const head_start: F32 = 42

const census_ticks = 5
const history_ticks = 20
const history_length = charted_ticks / history_ticks

pub table Pace | speed: F32 {
  paused       | 0
  usual        | 1
  hurried      | 4
}

pub var has_gpu: Bool? = none
pub var pace = Pace.usual
pub var census = Census {}
pub var daybook = Daybook {}

// The three controls, which the house follows on the next frame.
pub var staff: Staff = mouse_count
pub var is_practice_on = true
pub var muffled: Room? = none

// There's one for every two seconds of the chart's time, with the oldest first.
pub var history: List<Sample> = []

// The trade that the viewer has picked out, which the other mice fade behind.
pub var spotlight: Trade? = none

// A vacation is for the cooks, unless the viewer has picked out another trade.
pub live vacation_trade = @spotlight else Trade.cooking

// The mouse that the viewer is following, and how it was at the last census.
var followed: Size? = none
pub var portrait: Portrait? = none

// What the viewer has asked for since the last frame, and where they've clicked for a mouse.
var orders: List<Order> = []
var click: Vec2? = none
var whims = Whims()

// What's on the GPU. The world itself is on the CPU, and so outlasts it.
var scenery: Scene? = none

// A browser may take its GPU away, as after a long sleep, and then have none for a while.
task find_gpu {
  loop {
    @has_gpu = await gpu.start()
    if @has_gpu == true {
      @scenery = Scene()
      await gpu.lost()
      @scenery = none
    }

    await sleep(2s)
  }
}

task play {
  run while stage.screen is some(canvas) and @has_gpu is not none

  var world = World(1)
  advance(edit world, head_start)
  var last_frame = await Window.next_frame()
  loop {
    now = await Window.next_frame()

    // A hidden tab gets no frames, so the gap is limited.
    seconds = F32(min(now - last_frame, 250.0) / 1000.0)
    last_frame = now
    follow_controls(edit world)
    if @scenery is some(ready) {
      carry_out_orders(edit world)
      advance(edit world, seconds * @pace.speed)

      // A pause can come between two censuses, and its figures are the ones that get studied.
      if @pace == :paused and @daybook.now != world.ticks { describe(world) }
      stage.fit_to(canvas)
      if @followed is some(k) {
        stage.track(world.mice[k].walker.at, seconds * max(@pace.speed, 1))
      }

      ready.draw(canvas, stage.lens.camera(), world, @spotlight, @followed)
    }
  }
}

pub fn give(order: Order) { @orders.push(order) }

pub fn choose_staff(size: Staff) { @staff = size }

pub fn toggle_practice() { @is_practice_on = not @is_practice_on }

pub fn choose_muffled(room: Room?) { @muffled = room }

pub fn follow_mouse_at(at: Vec2) { @click = at }

pub fn stop_following() { (@followed, @portrait) = (none, none) }

// These make no work, so the dolls aren't told.
fn follow_controls(edit world: World) {
  claim never uses Whims.pass_on

  settings = (world.staff, world.household.is_practice_on, world.muffled_room())
  if settings == (@staff, @is_practice_on, @muffled) { return }
  world.set_staff(@staff)
  world.set_practice(@is_practice_on)
  world.muffle(@muffled)
  describe(world)
}

fn carry_out_orders(edit world: World) {
  if @orders.is_empty() and @click is none { return }
  if @click.take() is some(at) { @followed = mouse_near(world, at, @spotlight) }
  for order in replace(edit @orders, []) { @whims.pass_on(order, edit world) }
  describe(world)
}

fn describe(world: World) {
  @census = take_census(world)
  @daybook = read_daybook(world)
  @portrait = @followed.map(k => portrait_of(world, k))
}

// It stops at each tick to see whether a census is due.
fn advance(edit world: World, seconds: F32) {
  var left = seconds
  while left > 0 {
    ticks_before = world.ticks
    world.run_for(min(left, tick_seconds))
    left -= tick_seconds
    if world.ticks > ticks_before {
      publish(world)
      indulge_dolls(edit world)
    }
  }
}

fn publish(world: World) {
  if world.ticks % census_ticks == 0 { describe(world) }
  if world.ticks % history_ticks == 0 {
    sizes = @census.trades.map(count => count.specialists)
    @history.push(Sample { tick: world.ticks, mean_wait: @daybook.whole_house.mean, sizes })
    if @history.size > history_length { _ = @history.remove(0) }
  }
}

task ring_chimes {
  run while chimes.is_on and @pace != :paused and @scenery is not none

  loop {
    // Waiting for a frame keeps a hidden tab quiet.
    _ = await Window.next_frame()
    chimes.ring(@census.trades)
    await sleep(500ms)
  }
}

fn indulge_dolls(edit world: World) {
  // The viewer is only told of what has really happened.
  claim before toasts.show { World.obey returned true }

  news = @whims.wait_for(tick_seconds, edit world) else return
  describe(world)
  toasts.show(news, duration: 8s)
}

pub fn toggle_spotlight(trade: Trade) {
  @spotlight = if @spotlight == trade { none } else { trade }
}

pub fn toggle_pace(chosen: Pace) {
  @pace = if @pace == chosen { :usual } else { chosen }
}
