// How long chores wait for a mouse. Times are in the house's ticks, which are tenths of a second.
import ../rules/household { Household }
import ../rules/trades { Trade }

// A mean is over the chores that were taken in this long.
const recent_ticks = 600

pub data Taking { spot: Size, trade: Trade, mouse: Size, first_rang: Int, taken: Int }

// For each spot, `first_rang` has when its chore began to ring, if it's ringing. The spot's `age`
// can't stand in for that, since the rules clear it as the chore is taken, before `note` sees it.
pub type Waits { pub readonly first_rang: List<Int?>, pub readonly recent: List<Taking> = [] }

pub fn Waits.new(spot_count: Size) -> Waits { Waits { first_rang: List.filled(spot_count, none) } }

// An age counts rings, and a wait counts the ticks between them. So at its first ring a chore's age
// is 1, and it has waited for 0.
pub spec fn Waits.agrees_with(self, household: Household, now: Int) -> Bool {
  @first_rang.size == household.spots.size and every at, spot in household.spots {
    spot.age == if @first_rang[at] is some(first_rang) { now - first_rang + 1 } else { 0 }
      and (@first_rang[at] is none) == (spot.age == 0)
  }
}

// Looks the house over at the end of a tick, and returns the chores that were taken in it.
pub fn Waits.note(edit self, now: Int, household: Household) -> List<Taking> {
  require household.spots.size == @first_rang.size
  claim @has_noted(now, household, old self)

  var taken = List<Taking>()
  for at, spot in household.spots {
    if @first_rang[at] is some(first_rang) and spot.claimant is some(mouse) {
      taken.push(Taking { spot: at, trade: spot.trade(), mouse, first_rang, taken: now })
    }

    @first_rang[at] = if spot.loudness > 0 { @first_rang[at] else now } else { none }
  }

  @recent.retain(taking => now - taking.taken < recent_ticks)
  @recent.extend(taken)
  taken
}

// A chore is timed for just as long as it rings, from its first ring. Each that has been taken is
// added once, and is dropped when it's 60 seconds old.
pub spec fn Waits.has_noted(self, now: Int, household: Household, before: Waits) -> Bool {
  @first_rang.size == household.spots.size
    and before.first_rang.size == household.spots.size
    and every at, spot in household.spots {
      if spot.loudness == 0 {
        @first_rang[at] is none
      } else {
        @first_rang[at] == some(before.first_rang[at] else now)
      }
    }
    and @recent
      == before.recent.filter(taking => now - taking.taken < 600)
        + range_list(0, household.spots.size).filter_map(at => before.taking_at(at, now, household))
}

spec fn Waits.taking_at(self, at: Int, now: Int, household: Household) -> Taking? {
  if not (0 <= at < household.spots.size and at < @first_rang.size) { return none }
  (first_rang, mouse) = (try @first_rang[at], try household.spots[at].claimant)
  Taking { spot: at, trade: household.spots[at].trade(), mouse, first_rang, taken: now }
}

// Here and below, no trade means the whole house.
fn includes(only: Trade?, trade: Trade) -> Bool {
  claim result == (only is none or only == some(trade))

  (only else trade) == trade
}

// It's to the nearest tick.
pub fn Waits.mean(self, only: Trade?) -> Int? {
  spec chosen = @recent.filter(taking => includes(only, taking.trade))
  spec waited = chosen.sum(taking => taking.taken - taking.first_rang)
  claim (result is none) == chosen.is_empty()
  claim if result is some(mean) {
    -chosen.size < 2 * (mean * chosen.size - waited) <= chosen.size
  }

  counted = @recent.filter(taking => includes(only, taking.trade))
  if counted.is_empty() { return none }
  total = counted.sum(taking => taking.taken - taking.first_rang)
  (2 * total + counted.size).floor_div(2 * counted.size)
}

// The spot whose chore has been ringing longest, and when it began.
pub fn Waits.oldest(self, only: Trade?, household: Household) -> (Size, Int)? {
  require household.spots.size == @first_rang.size
  claim if result is some((at, since)) {
    at < household.spots.size
      and @first_rang[at] == since
      and includes(only, household.spots[at].trade())
  }

  claim every at, spot in household.spots {
    if @first_rang[at] is some(other) and includes(only, spot.trade()) {
      result is some((_, since)) and since <= other
    }
  }

  var oldest: (Size, Int)? = none
  for at, first_rang in @first_rang {
    since = first_rang else continue
    if not includes(only, household.spots[at].trade()) { continue }
    if oldest is some((_, earliest)) and earliest <= since { continue }
    oldest = (at, since)
  }

  oldest
}
