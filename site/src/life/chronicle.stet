// What has happened in the house lately, and how each emergency went. Times are in ticks.
//
// The methods are in the order of an entry's life. `begin` makes it, `note` and `note_novices` add
// to it while it's going on, and `end_if_over` finishes it.
import ../rules/household { Household }
import ../rules/trades { Trade }
import ./banquet { Banquet }
import ./mouse { Mouse }
import ./plan { Room }
import ./spills
import ./staff { Staff }
import ./waits { Taking }

// The chart goes back six minutes, so marks and samples are kept for that long.
pub const charted_ticks = 3600
const emergencies_kept = 10

pub type Cause = banquet | soot
pub type Event = emergency(Cause) | vacation(Trade) | staff(Staff) | practice(Bool) | muffle(Room?)
pub data Mark { tick: Int, event: Event }

// `staff` and `was_practice_on` are as they were when it began. `novices` are the mice that took
// one of its chores while they weren't specialists.
pub data Emergency {
  cause: Cause,
  began: Int,
  staff: Size,
  was_practice_on: Bool,
  ended: Int? = none,
  has_staff_changed: Bool = false,
  has_practice_changed: Bool = false,
  novices: Set<Size> = Set(),
}

// The newest emergency is first, and the newest mark is last.
pub type Chronicle {
  pub readonly emergencies: List<Emergency> = [],
  pub readonly marks: List<Mark> = [],
}
  claim @emergencies.size <= 10
  // Only `begin` adds an entry, and an entry that's finished never changes.
  claim every method except [begin] {
    @emergencies.size == old @emergencies.size
      and every k, was in old @emergencies { was.ended is none or identical(@emergencies[k], was) }
  }

pub fn Chronicle.new() -> Chronicle { Chronicle {} }

pub fn Chronicle.begin(edit self, cause: Cause, now: Int, household: Household) {
  claim @marks == old @marks + [Mark { tick: now, event: :emergency(cause) }]
  claim @emergencies.size == min(old @emergencies.size + 1, 10)
  claim @emergencies[0].is_going_on(cause) and @emergencies[0].began == now
  claim every k in 1..@emergencies.size { identical(@emergencies[k], (old @emergencies)[k - 1]) }

  @marks.push(Mark { tick: now, event: :emergency(cause) })
  (staff, was_practice_on) = (household.staff(), household.is_practice_on)
  @emergencies.insert(0, Emergency { cause, began: now, staff, was_practice_on })
  @emergencies.truncate(emergencies_kept)
}

// Marks a vacation or a change of a control.
pub fn Chronicle.note(edit self, event: Event, now: Int) {
  proved require event is not :emergency(_)
  claim @marks == old @marks + [Mark { tick: now, event }]

  @marks.push(Mark { tick: now, event })
  for edit entry in @emergencies {
    if entry.ended is not none { continue }
    if event is :staff(_) { entry.has_staff_changed = true }
    if event is :practice(_) { entry.has_practice_changed = true }
  }
}

// A chore that was ringing before the emergency began, such as an earlier banquet's dirty plate,
// isn't one of its own.
pub fn Chronicle.note_novices(
  edit self,
  takings: [Taking],
  mice: [Mouse],
  household: Household,
  banquet: Banquet,
) {
  for taking in takings {
    if mice[taking.mouse].is_specialist { continue }
    cause = cause_of(taking.spot, household, banquet) else continue
    for edit entry in @emergencies {
      if entry.is_going_on(cause) and taking.first_rang > entry.began {
        entry.novices.add(taking.mouse)
      }
    }
  }
}

// It's none for an everyday chore.
fn cause_of(spot: Size, household: Household, banquet: Banquet) -> Cause? {
  if household.spots[spot].good == :soot { return :soot }
  if banquet.table.first <= spot < banquet.table.end { :banquet } else { none }
}

pub fn Chronicle.end_if_over(
  edit self,
  cause: Cause,
  now: Int,
  household: Household,
  banquet: Banquet,
) {
  claim if is_over(cause, household, banquet) {
    not @is_going_on(cause)
  } else {
    identical(self, old self)
  }

  if not (@is_going_on(cause) and is_over(cause, household, banquet)) { return }
  for edit entry in @emergencies {
    if entry.is_going_on(cause) { entry.ended = now }
  }
}

fn is_over(cause: Cause, household: Household, banquet: Banquet) -> Bool {
  match cause {
    :banquet => banquet.dishes_left == 0
    :soot => spills.is_clean(household)
  }
}

pub fn Chronicle.is_going_on(self, cause: Cause) -> Bool {
  @emergencies.any(entry => entry.is_going_on(cause))
}

pub fn Emergency.length(self, now: Int) -> Int { (@ended else now) - @began }

fn Emergency.is_going_on(self, cause: Cause) -> Bool { @cause == cause and @ended is none }

pub fn Chronicle.forget_old_marks(edit self, now: Int) {
  @marks.retain(mark => now - mark.tick <= charted_ticks)
}
