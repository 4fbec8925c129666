// Each room has a bell for each trade, which rings as hard as its most neglected chore.
import ../rules/household { Household }
import ../rules/ringing { Loudness, Place }
import ../rules/servant { Servant }
import ../rules/trades { Trade, trade_count }
import ./layout { Layout }
import ./plan { Room }

// `chores` are the spots that are waiting, with the loudest last.
pub type Bell {
  pub readonly room: Room,
  pub readonly trade: Trade,
  pub readonly loudness: Loudness = 0,
  pub readonly chores: List<Size> = [],
  place: Place,
}

// `ringing` has the positions in `all` of the bells that had chores at the start of this tick.
pub type Bells { pub readonly all: List<Bell>, ringing: List<Size> = [] }

pub fn Bells.new() -> Bells {
  all = Room.all.flat_map(room => Trade.all.map(trade => Bell { room, trade, place: room.bell() }))
  Bells { all }
}

fn position_of(room: Room, trade: Trade) -> Size { Int(room) * trade_count + Int(trade) }

pub fn Bells.loudness(self, room: Room, trade: Trade) -> Loudness {
  @all[position_of(room, trade)].loudness
}

pub fn Bells.gather(edit self, household: Household, layout: Layout) {
  for edit bell in @all { bell.chores.clear() }
  for at, spot in household.spots {
    if spot.is_neglected() {
      @all[position_of(layout.sites[at].room, spot.trade())].chores.push(at)
    }
  }

  @ringing.clear()
  for k, edit bell in @all {
    bell.chores.sort_by(at => household.spots[at].loudness)
    bell.follow_loudest(household)
    if not bell.chores.is_empty() { @ringing.push(k) }
  }
}

fn Bell.follow_loudest(edit self, household: Household) {
  @loudness = if @chores.last() is some(at) { household.spots[at].loudness } else { 0 }
}

// Offers a mouse the loudest chore of whichever bell bothers it most, and returns whether it went.
// This only proposes, and the household decides.
pub fn Bells.call(edit self, edit household: Household, mouse: Size, place: Place) -> Bool {
  worst = @most_bothersome(household.servants[mouse], place) else return false
  edit bell = @all[worst]
  chore = bell.chores.last() else return false
  if not household.offer(mouse, chore, place) { return false }
  _ = bell.chores.pop()
  bell.follow_loudest(household)
  true
}

fn Bells.most_bothersome(self, servant: Servant, place: Place) -> Size? {
  var worst: Size? = none, worst_excess = 0
  for k in @ringing {
    bell = @all[k]
    excess = ringing.heard(bell.loudness, bell.place, place) - servant.tolerance(bell.trade)
    if excess > worst_excess { (worst, worst_excess) = (k, excess) }
  }

  worst
}
