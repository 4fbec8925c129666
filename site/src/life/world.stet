// The whole house in motion. The mice walk on every frame, and the rules run ten times a second.
import shading { Vec2 }
import ../rules/household { Household }
import ../rules/servant { Servant }
import ../rules/spot { State }
import ../rules/tolerance { Tolerance, dullest }
import ../rules/trades { Trade, trade_count }
import ./banquet { Banquet }
import ./bells { Bells }
import ./carpets { Carpets }
import ./chronicle { Chronicle, Mark }
import ./day
import ./family { Family }
import ./haunts
import ./layout { Fixture, Layout }
import ./luck { Luck }
import ./mouse { Mouse, is_place_for }
import ./plan { Room }
import ./spills { Spills }
import ./staff { Staff, mouse_count }
import ./vacations { Vacations }
import ./waits { Waits }

pub const tick_seconds: F32 = 0.1

// Each mouse listens on one tick in this many.
const listening_interval = 5
const keenest_inborn = 4500

// The work that the viewer or the dolls can make.
pub type Order = banquet | soot(Vec2) | vacation(Trade)

// `mice` are in the same order as the household's servants.
pub type World {
  pub readonly layout: Layout,
  pub readonly household: Household,
  pub readonly mice: List<Mouse>,
  pub readonly banquet: Banquet,
  pub readonly waits: Waits,
  pub readonly bells: Bells = Bells(),
  pub readonly carpets: Carpets = Carpets(),
  pub readonly spills: Spills = Spills(),
  pub readonly vacations: Vacations = Vacations(),
  pub readonly chronicle: Chronicle = Chronicle(),
  pub readonly staff: Staff = mouse_count,
  pub readonly ticks: Int = 0,
  family: Family,
  luck: Luck,
  since_tick: F32 = 0,
}
  claim @mice.size == mouse_count and @household.servants.size == mouse_count
  // The staff is always exactly the number that was chosen.
  claim @household.servants.count(servant => not servant.is_let_go) == @staff
  // The cloth is on some room's bells, if it's anywhere.
  claim @household.muffled is none or any room: Room { @household.muffled == room.bell() }
  // Every mouse that has a job is on its way to the spot or the store that the job needs next.
  claim every k, servant in @household.servants { is_headed_right(@mice[k], servant, @layout) }
  // A mouse sets off for the tree just when it has been let go and has no job, so it never takes a
  // load or a claim there.
  claim every k, servant in @household.servants { is_leaving_if_due(@mice[k], servant) }
  // These hold of all that the dolls and the viewer do, so none of them can get round the rules by
  // swapping the household for another. `run_for` takes turns at `move_mice` and `tick`.
  claim every method except [run_for] { @household.keeps_ringing_as_in(old @household) }
  claim every method except [run_for, tick] { @household.has_tolerances_as_in(old @household) }
  claim every method except [run_for, tick] { @ticks == old @ticks and @waits == old @waits }
  claim every method except [set_staff] {
    @staff == old @staff and @household.departures == old @household.departures
  }
  claim every method except [set_practice] {
    @household.is_practice_on == old @household.is_practice_on
  }
  claim every method except [muffle] { @household.muffled == old @household.muffled }
  claim every method except [run_for, move_mice, handle_load] {
    @household.has_goods_as_in(old @household)
  }
  claim every method except [run_for, move_mice] {
    every k, was in old @mice { identical(@mice[k].walker.at, was.walker.at) }
  }
  claim every method except [run_for, tick] {
    every k, was in old @mice { @mice[k].trade == was.trade }
  }

spec fn is_headed_right(body: Mouse, servant: Servant, layout: Layout) -> Bool {
  job = servant.job else return true
  job.spot < layout.sites.size
    and is_place_for(job, layout.sites[job.spot].foothold, body.walker.last_stop())
}

spec fn is_leaving_if_due(body: Mouse, servant: Servant) -> Bool {
  if not servant.is_let_go or servant.job is not none { return body.purpose != :leaving }
  body.purpose == :leaving and identical(body.walker.last_stop(), haunts.tree_foot)
}

// Every mouse starts asleep, and with no trade.
pub fn World.new(seed: u32) -> World {
  layout = Layout()
  var luck = Luck(seed), mice = List<Mouse>(), natures = List<[Tolerance; trade_count]>()
  for k in 0..mouse_count {
    natures.push(inborn_tolerances(edit luck))
    mice.push(Mouse(haunts.bunk(k, mouse_count), edit luck))
  }

  // The house has to be laid out before anyone is hired.
  var household = layout.empty_household()
  family = Family.move_in(edit household, layout, edit luck)
  for tolerances in natures { household.hire(tolerances) }

  banquet = Banquet(layout.find(:banquet_hall, :banquet_table))
  World { layout, household, mice, banquet, waits: Waits(household.spots.size), family, luck }
}

// Few mice are born keen, so a small backlog wakes a handful and it takes an uproar to wake them
// all.
fn inborn_tolerances(edit luck: Luck) -> [Tolerance; trade_count] {
  var tolerances = [Tolerance(dullest); trade_count]
  for edit each_trade in tolerances {
    level = shading.mix(F32(keenest_inborn), F32(dullest), luck.next().sqrt())
    each_trade = Tolerance(level.to_int_clamped(keenest_inborn, dullest))
  }

  tolerances
}

pub fn World.seconds(self) -> F64 { F64(@ticks) * F64(tick_seconds) + F64(@since_tick) }

// The household knows the muffled room only by where its bells hang.
pub fn World.muffled_room(self) -> Room? { plan.room_with_bell(try @household.muffled) }

// A mouse that's been let go is of no trade, however keen it still is.
pub fn World.is_one_of(self, k: Size, trade: Trade) -> Bool {
  @mice[k].is_one_of(trade) and not @household.servants[k].is_let_go
}

pub fn World.count_in(self, fixture: Fixture, state: State) -> Size {
  @household.spots[fixture.first..fixture.end].count(spot => spot.state == state)
}

// Returns whether anything came of it. Nothing does of a second banquet, say, or of soot in the
// sky.
pub fn World.obey(edit self, order: Order) -> ignorable Bool {
  claim if not result { identical(@chronicle, old @chronicle) }

  match order {
    :banquet => {
      if not @banquet.throw(edit @luck) { return false }
      @chronicle.begin(:banquet, @ticks, @household)
    }
    :soot(at) => {
      was_clean = spills.is_clean(@household)
      if not @spills.spill(at, edit @household, @layout, edit @luck) { return false }
      if was_clean { @chronicle.begin(:soot, @ticks, @household) }
    }
    :vacation(trade) => {
      if not @vacations.send_best(trade, edit @household) { return false }
      @chronicle.note(:vacation(trade), @ticks)
    }
  }

  true
}

pub fn World.set_staff(edit self, size: Staff) {
  claim @staff == size
  claim every k, was in old @household.servants { @household.servants[k].job == was.job }
  claim if size == old @staff { identical(self, old self) }

  if size == @staff { return }
  @staff = size
  @household.set_staff(size)
  @chronicle.note(:staff(size), @ticks)
  @vacations.keep_only_staff(@household)

  // Those with no job turn round at once, so the census is right even while the house is paused.
  for k, servant in @household.servants {
    if servant.job is none {
      direct(edit @mice[k], k, @household, @layout, @vacations, edit @luck)
    }
  }
}

pub fn World.set_practice(edit self, is_on: Bool) {
  claim @household.is_practice_on == is_on
  claim if is_on == old @household.is_practice_on { identical(self, old self) }

  if is_on == @household.is_practice_on { return }
  @household.set_practice(is_on)
  @chronicle.note(:practice(is_on), @ticks)
}

pub fn World.muffle(edit self, room: Room?) {
  claim @muffled_room() == room and @household.muffled == room.map(chosen => chosen.bell())
  claim if room == old @muffled_room() { identical(self, old self) }
  claim @household.spots == old @household.spots and @household.servants == old @household.servants
  claim if room != old @muffled_room() {
    @chronicle.marks == old @chronicle.marks + [Mark { tick: @ticks, event: :muffle(room) }]
  }

  if room == @muffled_room() { return }
  @household.muffle(room.map(chosen => chosen.bell()))
  @chronicle.note(:muffle(room), @ticks)
}

// Soot is picked up as the mice move, and dishes are eaten in a tick. An entry ends straight after
// that, since the next order may begin another.
pub fn World.run_for(edit self, seconds: F32) {
  var left = seconds
  while left > 0 {
    step = min(left, tick_seconds)
    left -= step
    @move_mice(step)
    @chronicle.end_if_over(:soot, @ticks, @household, @banquet)
    @spills.settle_for(step)
    @since_tick += step
    if @since_tick >= tick_seconds {
      @since_tick -= tick_seconds
      @tick()
      @chronicle.end_if_over(:banquet, @ticks, @household, @banquet)
    }
  }
}

fn World.move_mice(edit self, seconds: F32) {
  for k in 0..@mice.size {
    invariant every at, was in old @household.spots {
      if was.is_neglected() { @household.spots[at] == was }
    }

    edit body = @mice[k]
    body.walk(seconds)
    if body.purpose == :working and body.walker.has_finished() { @handle_load(k) }
  }
}

// Has a mouse pick up or put down where it stands. No other code moves a job on (see app.stet).
fn World.handle_load(edit self, k: Size) {
  require k < @mice.size
  proved require @is_in_place(k)
  claim before Household.advance(_, handler) { handler == k }

  if @household.advance(k) {
    direct(edit @mice[k], k, @household, @layout, @vacations, edit @luck)
  }
}

spec fn World.is_in_place(self, k: Size) -> Bool {
  require k < @mice.size

  job = @household.servants[k].job else return true
  is_place_for(job, @layout.sites[job.spot].foothold, @mice[k].walker.at)
}

fn World.tick(edit self) {
  // Each neglected chore rings once more, and each mouse has one tick of practice or disuse.
  claim @household.has_rung_since(old @household)

  claim every k, was in old @household.servants {
    every trade: Trade {
      @household.servants[k].tolerances[Int(trade)] == was.tolerances[Int(trade)].after_tick(
        old @household.is_practice_on and was.works_at(trade)
      )
    }
  }

  claim @waits.has_noted(@ticks, @household, old @waits)
  claim if old @waits.agrees_with(old @household, old @ticks) {
    @waits.agrees_with(@household, @ticks)
  }

  // The mice take turns to have their aprons brought up to date, and each turn comes every 5 ticks.
  claim @ticks == old @ticks + 1
  claim every k, was in old @mice {
    if k % 5 == @ticks % 5 {
      @mice[k].has_keenest_trade_of(@household.servants[k])
    } else {
      @mice[k].trade == was.trade
    }
  }

  @ticks += 1
  @family.live_for(tick_seconds, day.hour_at(@seconds()), edit @household, @layout, edit @luck)
  @banquet.go_on_for(tick_seconds, edit @household, edit @luck)
  @vacations.go_on_for(tick_seconds, edit @household)

  // Nothing so far has touched a chore that was already waiting.
  prove every at, was in old @household.spots {
    if was.is_neglected() { @household.spots[at] == was }
  }

  @household.ring()
  @household.learn()
  @wear_carpets()
  @bells.gather(@household, @layout)
  for k in 0..@mice.size {
    // Listening stops a chore's ringing only by claiming it.
    invariant @household.has_rung_since(old @household)
    invariant every at, was in old @household.spots {
      @household.spots[at].age == 0 or @household.spots[at].age == was.age + 1
    }

    invariant every j, was in old @mice {
      if j < k and j % 5 == @ticks % 5 {
        @mice[j].has_keenest_trade_of(@household.servants[j])
      } else {
        @mice[j].trade == was.trade
      }
    }

    if k % listening_interval != @ticks % listening_interval { continue }
    @mice[k].take_stock(@household.servants[k])
    if @household.servants[k].job is none { @listen(k) }
  }

  // A mouse takes stock just before it listens, so it's known whether it took a chore as a
  // specialist.
  takings = @waits.note(@ticks, @household)
  @chronicle.note_novices(takings, @mice, @household, @banquet)
  @chronicle.forget_old_marks(@ticks)
}

// Lets a mouse hear the bells from where it stands. No other code offers a chore (see app.stet).
fn World.listen(edit self, k: Size) {
  require k < @mice.size
  claim before Household.offer(_, listener, _, place) {
    listener == k and place == plan.place_of(old @mice[k].walker.at)
  }

  // The only spot that can change is one that this mouse claims.
  claim @household.spots.size == old @household.spots.size
  claim every at, was in old @household.spots {
    @household.spots[at] == was
      or (@household.spots[at].state == was.state and @household.spots[at].claimant == k)
  }

  _ = @bells.call(edit @household, k, plan.place_of(@mice[k].walker.at))
  direct(edit @mice[k], k, @household, @layout, @vacations, edit @luck)
}

fn World.wear_carpets(edit self) {
  if @ticks % 10 == 0 { @carpets.mend() }
  for body in @mice {
    if body.walker.is_walking() and not body.walker.is_on_stairs() {
      @carpets.tread(body.walker.at)
    }
  }
}

// Sends a mouse's body wherever the rules now need it.
fn direct(
  edit body: Mouse,
  k: Size,
  household: Household,
  layout: Layout,
  vacations: Vacations,
  edit luck: Luck,
) {
  require k < household.servants.size
  claim is_headed_right(body, household.servants[k], layout)

  servant = household.servants[k]
  if servant.job is some(job) {
    (site, chore) = (layout.sites[job.spot], household.spots[job.spot])
    body.set_off(job, site.foothold, chore.is_urgent, edit luck)
  } else if servant.is_let_go {
    body.rest(:let_go, edit luck)
  } else if servant.is_on_vacation {
    body.rest(:on_vacation(vacations.towel_of(k)), edit luck)
  } else {
    body.rest(:on_call, edit luck)
  }
}
