// A mouse's body: where it walks for its job, and where it rests between jobs.
import shading { Vec2, mix, smoothstep }
import ../rules/servant { Job, Servant }
import ../rules/trades { Trade }
import ./haunts
import ./luck { Luck }
import ./walker { Walker }

// A mouse whose tolerance for some trade has fallen this low counts as one of that trade.
pub const specialist_level = 3200

pub type Purpose = working | waiting(Trade) | sleeping | vacationing | leaving

// Whether a mouse with no job is wanted in the house.
pub type Duty = on_call | on_vacation(towel: Size) | let_go

// `trade` is the one that it minds most, and `skill` runs from 0 for a novice to 1 for a master.
pub type Mouse {
  pub readonly walker: Walker,
  pub readonly purpose: Purpose = :sleeping,
  pub readonly trade: Trade = :cooking,
  pub readonly skill: F32 = 0,
  pub readonly is_specialist: Bool = false,
  bunk: Vec2,
  briskness: F32,
  is_hurrying: Bool = false,
}
  // Only walking moves a mouse, and it keeps its goal until it's given another.
  claim every method except [walk] { identical(@walker.at, old @walker.at) }
  claim every method except [set_off, rest] {
    identical(@walker.last_stop(), old @walker.last_stop())
  }
  claim every method except [take_stock] { @trade == old @trade }

// Whether a mouse that's `at` a point can do this stage of its job there. `foothold` is its spot's.
pub spec fn is_place_for(job: Job, foothold: Vec2, at: Vec2) -> Bool {
  if job.stage is :fetching | :returning { return haunts.store_of(job.good).contains(at) }
  identical(at, foothold)
}

pub fn Mouse.new(bunk: Vec2, edit luck: Luck) -> Mouse {
  Mouse { walker: Walker(bunk, luck.between(-1, 1)), bunk, briskness: luck.between(0.88, 1.12) }
}

pub fn Mouse.is_one_of(self, trade: Trade) -> Bool { @is_specialist and @trade == trade }

// It has been let go, and has gone in by the door in the tree.
pub fn Mouse.is_out_of_sight(self) -> Bool { @purpose == :leaving and @walker.has_finished() }

pub fn Mouse.walk(edit self, seconds: F32) { @walker.walk(seconds, @speed()) }

fn Mouse.speed(self) -> F32 {
  if @purpose != :working { return @briskness * 48 }
  @briskness * (if @is_hurrying { 100 } else { mix(62, 78, @skill) })
}

pub spec fn Mouse.has_keenest_trade_of(self, servant: Servant) -> Bool {
  every trade: Trade {
    servant.tolerances[Int(@trade)].level <= servant.tolerances[Int(trade)].level
  }
}

pub fn Mouse.take_stock(edit self, servant: Servant) {
  claim @has_keenest_trade_of(servant)
  claim @is_specialist == any trade: Trade { servant.tolerance(trade) <= specialist_level }

  for trade in Trade.all {
    if servant.tolerance(trade) < servant.tolerance(@trade) { @trade = trade }
  }

  level = servant.tolerance(@trade)
  (@skill, @is_specialist) = (smoothstep(5400, 1500, F32(level)), level <= specialist_level)
}

// Plans the walk for this stage of a job. A load stops at its trade's bench on the way.
pub fn Mouse.set_off(edit self, job: Job, foothold: Vec2, is_urgent: Bool, edit luck: Luck) {
  claim is_place_for(job, foothold, @walker.last_stop())

  (@purpose, @is_hurrying) = (:working, is_urgent)
  @walker.start_afresh()
  if job.stage.is_carrying and haunts.bench_count(job.trade()) > 0 {
    @walker.then_go_to(haunts.at_bench(job.trade(), luck.next()), pause: mix(4, 2.2, @skill))
  }

  goal = match job.stage {
    :fetching | :returning => haunts.at_store(job.good, luck.next())
    :delivering | :collecting => foothold
  }

  @walker.then_go_to(goal, pause: if job.good == :soot { 2 } else { 0.6 })
}

// Specialists wait in their workroom, and the others go up to bed.
pub fn Mouse.rest(edit self, duty: Duty, edit luck: Luck) {
  wanted: Purpose = match duty {
    :let_go => :leaving
    :on_vacation(_) => :vacationing
    :on_call => if @is_specialist { :waiting(@trade) } else { :sleeping }
  }

  if wanted == @purpose { return }
  @purpose = wanted
  @walker.start_afresh()
  @walker.then_go_to(match duty {
    :let_go => haunts.tree_foot
    :on_vacation(towel) => haunts.towels[towel]
    :on_call if @is_specialist => haunts.in_workroom(@trade, luck.next(), luck.next())
    :on_call => @bunk
  })
}
