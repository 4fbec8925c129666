// Who is doing what, and where everything is. Other modules can only change a Household through
// these methods, so its claims hold whatever they do.
import ./ringing { Place }
import ./servant { Job, Servant, Stage }
import ./spot { Spot }
import ./tolerance { Level, Tolerance }
import ./trades { Good, trade_count }

// `servants` has the staff and those who've been let go, and `departures` has the order that those
// went in. `muffled` is where the bells hang that have the cloth on.
pub type Household {
  pub readonly spots: List<Spot> = [],
  pub readonly servants: List<Servant> = [],
  pub readonly departures: List<Size> = [],
  pub readonly is_practice_on: Bool = true,
  pub readonly muffled: Place? = none,
  stores: [Size; 4],
}
  // Every plate, sheet and lump is in its store, on a spot or in a mouse's paws.
  claim every good: Good {
    @stores[Int(good)]
        + @spots.count(spot => spot.holds(good))
        + @servants.count(servant => servant.carries(good))
      == good.supply
  }
  // A mouse that has claimed a chore is the one that the chore names, and the chore still needs
  // doing.
  claim every mouse in 0..@servants.size { is_claim_sound(@servants[mouse], mouse, @spots) }
  // No chore is left waiting for a mouse that isn't coming.
  claim every at in 0..@spots.size {
    if @spots[at].claimant is some(mouse) {
      mouse < @servants.size and @servants[mouse].has_claimed(at)
    }
  }
  // Only a neglected chore rings.
  claim every spot in @spots { spot.loudness == 0 or spot.is_neglected() }
  claim every spot in @spots { spot.rings_as_its_age_allows() }
  // Each mouse that's been let go is among the departures just once, and isn't on vacation.
  claim @servants.count(servant => servant.is_let_go) == @departures.size
  claim every k in @departures { k < @servants.size and @servants[k].is_let_go }
  claim every later in 0..@departures.size {
    every earlier in 0..later { @departures[earlier] != @departures[later] }
  }
  claim every servant in @servants { not (servant.is_let_go and servant.is_on_vacation) }
  // The rest are about each method, including any that's added later. No spot or mouse is ever
  // taken away, and a spot keeps its good and its bell.
  claim every method {
    @servants.size >= old @servants.size
      and @spots.size >= old @spots.size
      and every at, was in old @spots { @spots[at].is_same_place_as(was) }
  }
  claim every method { @keeps_ringing_as_in(old self) }
  claim every method except [ring, offer] {
    every at, was in old @spots {
      @spots[at].loudness == was.loudness and @spots[at].age == was.age
    }
  }
  // Once there are mice in the house, a plate, sheet or lump moves only when one of them picks it
  // up or puts it down.
  claim every method except [advance] {
    if old @servants.size > 0 { @has_goods_as_in(old self) }
  }
  // Only `offer` gives a mouse a job, and only `advance` gets it any further.
  claim every method except [offer, advance] {
    every k, was in old @servants { @servants[k].job == was.job }
  }
  claim every method {
    every k in old @servants.size..@servants.size { @servants[k].job is none }
  }
  claim every method except [learn] { @has_tolerances_as_in(old self) }
  claim every method except [set_practice] { @is_practice_on == old @is_practice_on }
  claim every method except [muffle] { @muffled == old @muffled }
  claim every method except [set_staff, let_go, recall] {
    @departures == old @departures
      and every k, was in old @servants { @servants[k].is_let_go == was.is_let_go }
  }
  claim every method except [set_vacation] {
    every k, was in old @servants {
      @servants[k].is_on_vacation == (was.is_on_vacation and not @servants[k].is_let_go)
    }
  }

spec fn is_claim_sound(servant: Servant, mouse: Int, spots: [Spot]) -> Bool {
  job = servant.job else return true
  if not job.stage.has_claim { return true }
  if job.spot >= spots.size { return false }
  spot = spots[job.spot]
  spot.claimant == mouse
    and spot.good == job.good
    and spot.state == (if job.stage.is_clearing { :used } else { :wanting })
}

// No chore that was neglected `before` has been called off, or is any quieter, unless a mouse has
// taken it.
pub spec fn Household.keeps_ringing_as_in(self, before: Household) -> Bool {
  @spots.size >= before.spots.size and every at, was in before.spots {
    if was.is_neglected() {
      @spots[at].state == was.state
        and (@spots[at].loudness >= was.loudness or @spots[at].claimant is not none)
    }
  }
}

// Each chore that was neglected `before` has rung just once more, unless a mouse has taken it.
pub spec fn Household.has_rung_since(self, before: Household) -> Bool {
  @spots.size == before.spots.size and every at, was in before.spots {
    if was.is_neglected() {
      spot = @spots[at]
      has_rung = spot.loudness == was.next_loudness(before.muffled) and spot.age == was.age + 1
      spot.state == was.state and (has_rung or spot.claimant is not none)
    }
  }
}

pub spec fn Household.has_tolerances_as_in(self, before: Household) -> Bool {
  @servants.size >= before.servants.size
    and every k, was in before.servants { @servants[k].tolerances == was.tolerances }
}

// The stores and the spots hold the plates, sheets and coal that they did `before`. Soot is left
// out, since it falls from the chimney by itself.
pub spec fn Household.has_goods_as_in(self, before: Household) -> Bool {
  @in_store(:plate) == before.in_store(:plate)
    and @in_store(:sheet) == before.in_store(:sheet)
    and @in_store(:coal) == before.in_store(:coal)
    and @spots.size >= before.spots.size
    and every at, was in before.spots {
      was.good == :soot
        or (@spots[at].good == was.good and @spots[at].state.is_filled == was.state.is_filled)
    }
}

// All that has happened since `before` is that things were used up or asked for.
pub spec fn Household.has_only_more_work_than(self, before: Household) -> Bool {
  @servants == before.servants
    and @stores == before.stores
    and @muffled == before.muffled
    and @spots.size == before.spots.size
    and every at, was in before.spots {
      @spots[at] == was
        or (was.state == :bare and @spots[at] == Spot { ..was, state: :wanting })
        or (was.state == :fresh and @spots[at] == Spot { ..was, state: :used })
    }
}

// Nothing in a list has changed, except perhaps the item at `changed`.
pub spec fn is_only_change<T>(now: [T], before: [T], changed: Int) -> Bool {
  now.size == before.size
    and every k in 0..now.size { k == changed or identical(now[k], before[k]) }
}

pub proof fn no_chore_is_shared(household: Household, chore: Int, one: Size, other: Size) {
  require one < household.servants.size and other < household.servants.size and one != other
  claim not (household.servants[one].has_claimed(chore)
    and household.servants[other].has_claimed(chore))
}

pub proof fn nothing_is_lost_or_duplicated(household: Household) {
  claim household.total(:plate) == 900
    and household.total(:sheet) == 600
    and household.total(:coal) == 800
}

// However the cloth has been moved about, a chore that has waited 62.3 seconds is unbearable.
pub proof fn no_cloth_silences_a_chore(
  household: Household,
  at: Size,
  listener: Place,
  bearable: Level,
) {
  require at < household.spots.size and household.spots[at].age >= 623
  claim ringing.heard(household.spots[at].loudness, household.spots[at].bell, listener) > bearable
}

spec fn Household.total(self, good: Good) -> Int {
  @in_store(good)
    + @spots.count(spot => spot.holds(good))
    + @servants.count(servant => servant.carries(good))
}

pub fn Household.new() -> Household {
  Household { stores: [Good.plate.supply, Good.sheet.supply, Good.coal.supply, Good.soot.supply] }
}

pub fn Household.in_store(self, good: Good) -> Size { @stores[Int(good)] }

pub fn Household.add_spot(edit self, good: Good, bell: Place, is_urgent: Bool = false) {
  claim @servants == old @servants
  claim @spots == old @spots + [Spot { good, bell, is_urgent }]

  @spots.push(Spot { good, bell, is_urgent })
}

pub fn Household.hire(edit self, tolerances: [Tolerance; trade_count]) {
  claim @servants == old @servants + [Servant { tolerances }] and @spots == old @spots

  @servants.push(Servant { tolerances })
}

// ## Making work

pub fn Household.ask_for(edit self, at: Size) {
  require at < @spots.size
  claim @servants == old @servants and is_only_change(@spots, old @spots, at)
  claim @spots[at].state
    == (if old @spots[at].state == :bare { :wanting } else { old @spots[at].state })

  if @spots[at].state == :bare { @spots[at].state = :wanting }
}

pub fn Household.use_up(edit self, at: Size) {
  require at < @spots.size
  claim @servants == old @servants and is_only_change(@spots, old @spots, at)
  claim @spots[at].state
    == (if old @spots[at].state == :fresh { :used } else { old @spots[at].state })

  if @spots[at].state == :fresh { @spots[at].state = :used }
}

// Lays the house out on its first morning. After the first mouse is hired, things are carried.
pub fn Household.lay_out(edit self, at: Size) {
  require at < @spots.size
  proved require @servants.is_empty()
  claim @has_filled(at, old self)

  @fill(at)
}

pub fn Household.drop_soot(edit self, at: Size) {
  require at < @spots.size and @spots[at].good == :soot
  claim @has_filled(at, old self)

  @fill(at)
}

// Fills a bare spot straight from the store, if that has anything left.
fn Household.fill(edit self, at: Size) {
  require at < @spots.size
  proved require @servants.is_empty() or @spots[at].good == :soot

  good = @spots[at].good
  if @spots[at].state != :bare or @in_store(good) == 0 { return }
  @stores[Int(good)] -= 1
  @spots[at].state = if good == :soot { :used } else { :fresh }
}

spec fn Household.has_filled(self, at: Size, before: Household) -> Bool {
  require at < before.spots.size

  was = before.spots[at]
  if was.state != :bare or before.in_store(was.good) == 0 { return identical(self, before) }
  @servants == before.servants
    and is_only_change(@spots, before.spots, at)
    and @spots[at].holds(was.good)
    and @spots[at].is_neglected() == (was.good == :soot)
}

// A mouse that's sent away finishes the job that it has, but takes no more.
pub fn Household.set_vacation(edit self, mouse: Size, is_on_vacation: Bool) {
  require mouse < @servants.size and not (is_on_vacation and @servants[mouse].is_let_go)
  claim @servants.size == old @servants.size and @spots == old @spots
  claim @servants[mouse].is_on_vacation == is_on_vacation
  claim is_only_change(@servants, old @servants, mouse)

  @servants[mouse].is_on_vacation = is_on_vacation
}

// ## Running the house

pub fn Household.staff(self) -> Size {
  claim result == @servants.count(servant => not servant.is_let_go)

  @servants.size - @departures.size
}

// A mouse that's let go finishes the job that it has, but takes no more.
pub fn Household.set_staff(edit self, size: Size) {
  require size <= @servants.size
  claim @staff() == size and @servants.size == old @servants.size and @spots == old @spots

  // The last to go are the first to be recalled.
  spec unchanged = min(old @servants.size - size, old @departures.size)
  claim @departures[..unchanged] == (old @departures)[..unchanged]

  // Each of those who go now is duller than the next to go, and than all who stay.
  claim every turn in unchanged..@departures.size {
    every later in turn + 1..@departures.size {
      is_duller(@departures[turn], @departures[later], old @servants)
    }
  }

  claim every turn in unchanged..@departures.size {
    every k, servant in @servants {
      servant.is_let_go or is_duller(@departures[turn], k, old @servants)
    }
  }

  if size >= @staff() {
    while @staff() < size { @recall() }
    return
  }

  ranked = @dullest_first()
  for turn, mouse in ranked[..@staff() - size] {
    invariant @departures == old @departures + ranked[..turn]
    invariant every k, was in old @servants {
      if was.is_let_go { @servants[k].is_let_go }
    }

    @let_go(mouse)
  }
}

// Of two that are equally dull, the one that was hired first counts as the duller.
spec fn is_duller(one: Size, other: Size, servants: [Servant]) -> Bool {
  require one < servants.size and other < servants.size

  (ours, theirs) = (servants[one].lowest_tolerance(), servants[other].lowest_tolerance())
  ours > theirs or (ours == theirs and one < other)
}

fn Household.dullest_first(self) -> List<Size> {
  claim result.size == @staff()
  claim every k in result { k < @servants.size and not @servants[k].is_let_go }
  claim every k, servant in @servants { servant.is_let_go or result.has(k) }
  claim every later in 0..result.size {
    every earlier in 0..later { is_duller(result[earlier], result[later], @servants) }
  }

  var ranked = List<Size>()
  for k, servant in @servants {
    invariant ranked.size == @servants[..k].count(other => not other.is_let_go)
    invariant every later in 0..ranked.size {
      ranked[later] < k and every earlier in 0..later { ranked[earlier] != ranked[later] }
    }

    if not servant.is_let_go { ranked.push(k) }
  }

  ranked.sort_by(k => (-@servants[k].lowest_tolerance(), k))
  ranked
}

fn Household.let_go(edit self, mouse: Size) {
  require mouse < @servants.size and not @servants[mouse].is_let_go

  @servants[mouse] = Servant { ..@servants[mouse], is_let_go: true, is_on_vacation: false }
  @departures.push(mouse)
}

fn Household.recall(edit self) {
  mouse = @departures.pop() else panic("nobody has been let go")
  @servants[mouse].is_let_go = false
}

pub fn Household.set_practice(edit self, is_on: Bool) {
  claim @is_practice_on == is_on and @servants == old @servants and @spots == old @spots

  @is_practice_on = is_on
}

// The chores go by it from their next ring.
pub fn Household.muffle(edit self, bell: Place?) {
  claim identical(self, Household { ..old self, muffled: bell })

  @muffled = bell
}

// ## Time passing

pub fn Household.ring(edit self) {
  claim @servants == old @servants and @spots.size == old @spots.size
  claim every at in 0..@spots.size { @spots[at] == after_ringing((old @spots)[at], @muffled) }
  claim @has_rung_since(old self)

  // Away from the cloth, a chore's ringing goes by its age alone, wherever the cloth has been.
  claim every spot in @spots {
    if spot.is_neglected() and @muffled != spot.bell { spot.loudness == spot.in_full_at(spot.age) }
  }

  for at in 0..@spots.size {
    spot = @spots[at]
    if spot.is_neglected() {
      @spots[at] = Spot { ..spot, loudness: spot.next_loudness(@muffled), age: spot.age + 1 }
    }
  }
}

spec fn after_ringing(spot: Spot, muffled: Place?) -> Spot {
  if not spot.is_neglected() { return spot }
  Spot { ..spot, loudness: spot.next_loudness(muffled), age: spot.age + 1 }
}

pub fn Household.learn(edit self) {
  claim @servants.size == old @servants.size and @spots == old @spots
  claim every k in 0..@servants.size {
    @servants[k].has_learned_since((old @servants)[k], @is_practice_on)
  }

  for mouse in 0..@servants.size { @servants[mouse].learn(@is_practice_on) }
}

// ## Doing work

// Offers a chore to a mouse that's standing at `place`, and returns whether it took it. Nothing
// else gives a mouse a job.
pub fn Household.offer(edit self, mouse: Size, at: Size, place: Place) -> Bool {
  require mouse < @servants.size and at < @spots.size
  spec chore = old @spots[at]
  spec before = old @servants[mouse]
  spec reaching = ringing.heard(chore.loudness, chore.bell, place)
  spec bearable = before.tolerances[Int(chore.trade())].level
  spec is_free = before.job is none and not before.is_on_vacation and not before.is_let_go

  claim never panics
  claim result == (is_free and chore.is_neglected() and reaching > bearable)
  claim if result {
    @servants[mouse].has_claimed(at) and @servants[mouse].works_at(chore.trade())
  }

  // The job records the figures that decided it, and starts with empty paws.
  claim if result {
    @servants[mouse].job is some(job)
      and job.heard == reaching
      and job.tolerated == bearable
      and job.stage is :fetching | :collecting
  }

  claim if result { @spots[at].loudness == 0 } else { identical(self, old self) }
  claim is_only_change(@servants, old @servants, mouse)
  claim is_only_change(@spots, old @spots, at)

  spot = @spots[at]
  if not spot.is_neglected() or not @servants[mouse].is_free() { return false }
  heard = ringing.heard(spot.loudness, spot.bell, place)
  tolerated = @servants[mouse].tolerance(spot.trade())
  if heard <= tolerated { return false }

  stage = if spot.state == :used { Stage.collecting } else { Stage.fetching }
  @servants[mouse].job = Job { spot: at, good: spot.good, stage, heard, tolerated }
  @spots[at] = Spot { ..spot, loudness: 0, age: 0, claimant: mouse }
  true
}

// Has a mouse pick up or put down what its job calls for. It returns false, and the mouse has to
// wait, if the store is empty.
pub fn Household.advance(edit self, mouse: Size) -> Bool {
  require mouse < @servants.size
  spec before = old @servants[mouse].job

  claim never panics
  claim result == (before is some(had) and (had.stage != :fetching or old @in_store(had.good) > 0))
  claim if result { @servants[mouse].job == next_stage(before) } else { identical(self, old self) }
  claim is_only_change(@servants, old @servants, mouse)

  // Each step is at the store or at the spot, and leaves the other alone.
  claim if before?.stage is some(:fetching | :returning) {
    @spots == old @spots
  } else {
    @stores == old @stores
  }

  claim if before is some(had) and had.stage == :delivering { @spots[had.spot].state == :fresh }
  claim if before is some(had) and had.stage == :collecting { @spots[had.spot].state == :bare }

  // A mouse only ever touches the spot that it has claimed.
  claim @spots.size == old @spots.size
  claim every at in 0..@spots.size {
    @spots[at] == (old @spots)[at] or (old @servants)[mouse].has_claimed(at)
  }

  job = @servants[mouse].job else return false
  match job.stage {
    :fetching => {
      if @in_store(job.good) == 0 { return false }
      @stores[Int(job.good)] -= 1
      @servants[mouse].job = Job { ..job, stage: :delivering }
    }
    :delivering => {
      @spots[job.spot] = Spot { ..@spots[job.spot], state: :fresh, claimant: none }
      @servants[mouse].job = none
    }
    :collecting => {
      @spots[job.spot] = Spot { ..@spots[job.spot], state: :bare, claimant: none }
      @servants[mouse].job = Job { ..job, stage: :returning }
    }
    :returning => {
      @stores[Int(job.good)] += 1
      @servants[mouse].job = none
    }
  }

  true
}

spec fn next_stage(current: Job?) -> Job? {
  job = try current
  match job.stage {
    :fetching => Job { ..job, stage: :delivering }
    :collecting => Job { ..job, stage: :returning }
    :delivering | :returning => none
  }
}
