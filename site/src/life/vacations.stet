// Trips to the seaside. Those who go get out of practice, and others learn their work.
import ../rules/household { Household }
import ../rules/trades { Trade }
import ./mouse { specialist_level }

pub const vacation_seconds: F32 = 90
pub const largest_party = 110

pub data Trip { trade: Trade, party: List<Size>, seconds_left: F32 = vacation_seconds }

pub type Vacations { pub readonly trips: List<Trip> = [] }

pub fn Vacations.new() -> Vacations { Vacations {} }

// Each trade has its own run of the seaside's towels.
pub fn Vacations.towel_of(self, mouse: Size) -> Size {
  for trip in @trips {
    if trip.party.find(mouse) is some(rank) { return Int(trip.trade) * largest_party + rank }
  }

  panic("mouse {mouse} is in no party")
}

// Sends the specialists who are keenest on this trade, unless it has a party away already.
// Returns whether any went.
pub fn Vacations.send_best(edit self, trade: Trade, edit household: Household) -> Bool {
  if @trips.any(trip => trip.trade == trade) { return false }
  var party = List<Size>()
  for k, servant in household.servants {
    if servant.is_on_vacation or servant.is_let_go { continue }
    if servant.tolerance(trade) <= specialist_level { party.push(k) }
  }

  if party.is_empty() { return false }
  party.sort_by(k => household.servants[k].tolerance(trade))
  party.truncate(largest_party)
  for k in party { household.set_vacation(k, true) }
  @trips.push(Trip { trade, party })
  true
}

// Those who've been let go leave their parties for good, and a trip with nobody left is over.
pub fn Vacations.keep_only_staff(edit self, household: Household) {
  for edit trip in @trips { trip.party.retain(k => not household.servants[k].is_let_go) }
  @trips.retain(trip => not trip.party.is_empty())
}

pub fn Vacations.go_on_for(edit self, seconds: F32, edit household: Household) {
  claim household.spots == old household.spots and household.has_goods_as_in(old household)
  claim household.muffled == old household.muffled

  for edit trip in @trips {
    trip.seconds_left -= seconds
    if trip.seconds_left > 0 { continue }
    for k in trip.party { household.set_vacation(k, false) }
  }

  @trips.retain(trip => trip.seconds_left > 0)
}
