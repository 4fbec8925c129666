// The kinds of work in the house, and the things that get carried about.

pub const trade_count = 6

pub table Trade | workers: Str  | work: Str {
  cooking       | "Cooks"       | "Cooking"
  dishes        | "Dishwashers" | "Dishes"
  beds          | "Bedmakers"   | "Beds"
  laundry       | "Launderers"  | "Laundry"
  stoking       | "Stokers"     | "Coal"
  sweeping      | "Sweeps"      | "Sweeping"
}

// One trade brings each good out fresh, and another clears it away once it's used. Nobody asks for
// soot, so it's only ever cleared. `supply` is how many the house owns, and there's so much soot
// that the viewer can never run out of it.
pub table Good | supply: Size | brought_by: Trade | cleared_by: Trade {
  plate        | 900          | :cooking          | :dishes
  sheet        | 600          | :beds             | :laundry
  coal         | 800          | :stoking          | :sweeping
  soot         | 5000         | :sweeping         | :sweeping
}

// Who does what, written out apart from the table above, so that the claims don't share its slips.
pub spec fn whose_work(good: Good, is_clearing: Bool) -> Trade {
  match good {
    :plate => if is_clearing { :dishes } else { :cooking }
    :sheet => if is_clearing { :laundry } else { :beds }
    :coal => if is_clearing { :sweeping } else { :stoking }
    :soot => :sweeping
  }
}

expect Trade.all.size == trade_count
