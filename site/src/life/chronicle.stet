// What has happened in the house lately, and how each emergency went. Times are in ticks.
import ../rules/household { Household }
import ../rules/trades { Trade }
import ./plan { Room }
import ./waits { Taking }
import ./world { Staff }

pub const charted_ticks = 3600
const emergencies_kept = 10

pub type Cause = banquet | soot
pub type Event = emergency(Cause) | vacation(Trade) | staff(Staff) | practice(Bool) | muffle(Room?)
pub data Mark { tick: Int, event: Event }

// `staff` and `was_practice_on` are as they were when it began. `novices` are the mice that took
// one of its chores while they weren't specialists.
pub data Emergency {
  cause: Cause,
  began: Int,
  staff: Size,
  was_practice_on: Bool,
  ended: Int? = none,
  has_staff_changed: Bool = false,
  has_practice_changed: Bool = false,
  novices: Set<Size> = Set(),
}

// The newest emergency is first, and the newest mark is last.
pub type Chronicle {
  pub readonly emergencies: List<Emergency> = [],
  pub readonly marks: List<Mark> = [],
}
  claim @emergencies.size <= 10
  // Only `note` adds an entry, and an entry that's finished never changes.
  claim every method except [note] {
    @emergencies.size == old @emergencies.size
      and every k, was in old @emergencies { was.ended is none or identical(@emergencies[k], was) }
  }

pub fn Chronicle.new() -> Chronicle { Chronicle {} }

pub fn Chronicle.note(edit self, event: Event, now: Int, household: Household) {
  claim @marks == old @marks + [Mark { tick: now, event }]
  claim if event is :emergency(cause) {
    @emergencies.size == min(old @emergencies.size + 1, 10)
      and @emergencies[0].is_going_on(cause)
      and @emergencies[0].began == now
      and every k in 1..@emergencies.size { identical(@emergencies[k], (old @emergencies)[k - 1]) }
  } else {
    @emergencies.size == old @emergencies.size
      and every k, was in old @emergencies { was.ended is none or identical(@emergencies[k], was) }
  }

  @marks.push(Mark { tick: now, event })
  for edit entry in @emergencies {
    if entry.ended is not none { continue }
    if event is :staff(_) { entry.has_staff_changed = true }
    if event is :practice(_) { entry.has_practice_changed = true }
  }

  if event is :emergency(cause) {
    (staff, was_practice_on) = (household.staff(), household.is_practice_on)
    @emergencies.insert(0, Emergency { cause, began: now, staff, was_practice_on })
    @emergencies.truncate(emergencies_kept)
  }
}

// A chore that was ringing before the emergency began, such as an earlier banquet's dirty plate,
// isn't one of its own.
pub fn Chronicle.note_novice(edit self, cause: Cause, taking: Taking) {
  for edit entry in @emergencies {
    if entry.is_going_on(cause) and taking.first_rang > entry.began {
      entry.novices.add(taking.mouse)
    }
  }
}

pub fn Chronicle.end(edit self, cause: Cause, now: Int) {
  claim not @is_going_on(cause)

  for edit entry in @emergencies {
    if entry.is_going_on(cause) { entry.ended = now }
  }
}

pub fn Chronicle.is_going_on(self, cause: Cause) -> Bool {
  @emergencies.any(entry => entry.is_going_on(cause))
}

pub fn Emergency.length(self, now: Int) -> Int { (@ended else now) - @began }

fn Emergency.is_going_on(self, cause: Cause) -> Bool { @cause == cause and @ended is none }

pub fn Chronicle.forget_old_marks(edit self, now: Int) {
  @marks.retain(mark => now - mark.tick <= charted_ticks)
}
