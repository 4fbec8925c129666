// The dolls, who make all the work: they eat their dinners, rumple their beds and burn their coal.
import ../rules/household { Household }
import ../rules/trades { Good }
import ./day
import ./layout { Fixture, Layout }
import ./luck { Luck }

// About how many seconds a fresh thing lasts.
table lifetime(good: Good) -> F32 {
  :plate         => 20
  :sheet         => 34
  :coal or :soot => 40
}

// For each spot, `timers` has the seconds until it's used up, or until it's asked for if it's bare.
pub type Family { timers: List<F32> }

// The house starts mostly in order, with everything at a different point in its round, so that the
// work comes steadily and not in waves.
pub fn Family.move_in(edit household: Household, layout: Layout, edit luck: Luck) -> Family {
  proved require household.servants.is_empty()

  var timers: List<F32> = List.filled(layout.sites.size, 0)
  for fixture in layout.fixtures.filter(is_in_daily_use) {
    for at in fixture.first..fixture.end {
      is_laid = luck.next() < 0.75
      if is_laid { household.lay_out(at) }
      timers[at] = luck.between(0, if is_laid { 66 } else { 22 })
    }
  }

  Family { timers }
}

fn is_in_daily_use(fixture: Fixture) -> Bool { not fixture.kind.is_emergency() }

pub fn Family.live_for(
  edit self,
  seconds: F32,
  hour: F32,
  edit household: Household,
  layout: Layout,
  edit luck: Luck,
) {
  claim household.has_only_more_work_than(old household)

  for fixture in layout.fixtures {
    if not is_in_daily_use(fixture) { continue }
    @use(fixture, seconds * day.appetite(fixture.kind.good, hour), edit household, edit luck)
  }
}

fn Family.use(
  edit self,
  fixture: Fixture,
  seconds: F32,
  edit household: Household,
  edit luck: Luck,
) {
  claim household.has_only_more_work_than(old household)

  for at in fixture.first..fixture.end {
    state = household.spots[at].state
    if state.is_chore { continue }
    @timers[at] -= seconds
    if @timers[at] > 0 { continue }
    if state == :fresh {
      household.use_up(at)
      @timers[at] = luck.between(0, 2)
    } else {
      household.ask_for(at)
      @timers[at] = lifetime(fixture.kind.good) * luck.between(0.4, 1.6)
    }
  }
}
