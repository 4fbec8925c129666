// A banquet, at which every place at the long table has to be served each course in turn.
import ../rules/household { Household }
import ./layout { Fixture }
import ./luck { Luck }

pub const courses = 3

// `timer` has the seconds until the guest has finished this dish, or asks for the next.
data Seat { courses_left: Size = 0, timer: F32 = 0 }

// `gaiety` eases between 0 and 1 as the guests come and go.
pub type Banquet {
  pub readonly table: Fixture,
  pub readonly dishes_left: Int = 0,
  pub readonly gaiety: F32 = 0,
  seats: List<Seat>,
}

pub fn Banquet.new(board: Fixture) -> Banquet {
  Banquet { table: board, seats: List.filled(board.end - board.first, Seat {}) }
}

pub fn Banquet.dish_count(self) -> Int { @seats.size * courses }

// Returns whether it began. There's only one hall, so none can while another is going on.
pub fn Banquet.throw(edit self, edit luck: Luck) -> Bool {
  if @dishes_left > 0 { return false }
  @dishes_left = @dish_count()
  for edit seat in @seats {
    seat = Seat { courses_left: courses, timer: luck.between(0.5, 5) }
  }

  true
}

pub fn Banquet.go_on_for(edit self, seconds: F32, edit household: Household, edit luck: Luck) {
  claim household.has_only_more_work_than(old household)

  @gaiety = (@gaiety + (if @dishes_left > 0 { seconds } else { -seconds }) / 2).clamp(0, 1)
  for k, edit seat in @seats {
    at = @table.first + k
    state = household.spots[at].state
    if state.is_chore or seat.courses_left == 0 { continue }
    seat.timer -= seconds
    if seat.timer > 0 { continue }
    if state == :fresh {
      household.use_up(at)
      seat.courses_left -= 1
      @dishes_left -= 1
    } else {
      household.ask_for(at)
      seat.timer = luck.between(4, 9)
    }
  }
}
