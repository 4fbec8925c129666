// The figures that the page shows.
import ../rules/ringing { Loudness }
import ../rules/trades { Good, Trade }
import ./mouse { Mouse }
import ./world { World }

// `waiting` counts the chores that nobody has claimed, and `loudness` is the loudest one's.
pub data TradeCount { key trade: Trade, specialists: Size, waiting: Int, loudness: Loudness }

pub data GoodCount { key good: Good, stored: Size, in_rooms: Size, carried: Size }

pub data Serving { served: Int, total: Int }

pub data Absence { trade: Trade, party_size: Size, seconds_left: Int }

// Each of the staff is counted once: as away, or else as a specialist, a learner or one of the
// reserve. `leaving` counts those who've been let go, and aren't in the tree yet.
pub data Census {
  trades: List<TradeCount> = [],
  learners: Size = 0,
  reserve: Size = 0,
  away: Size = 0,
  leaving: Size = 0,
  goods: List<GoodCount> = [],
  banquet: Serving? = none,
  absences: List<Absence> = [],
}

pub fn take_census(world: World) -> Census {
  Census {
    trades: Trade.all.map(trade => count_trade(world, trade)),
    learners: count_staff(world, body => body.purpose == :working and not body.is_specialist),
    reserve: count_staff(
      world,
      body => body.purpose is :sleeping | :waiting(_) and not body.is_specialist,
    ),
    away: count_staff(world, body => body.purpose == :vacationing),
    leaving: world.household.departures.count(k => not world.mice[k].is_out_of_sight()),
    goods: [Good.plate, :sheet, :coal].map(good => count_good(world, good)),
    banquet: count_dishes(world),
    absences: world.vacations.trips.map(trip => Absence {
      trade: trip.trade,
      party_size: trip.party.size,
      seconds_left: trip.seconds_left.ceil().to_int_clamped(),
    }),
  }
}

fn count_staff(world: World, is_counted: fn(Mouse) -> Bool) -> Size {
  var count: Size = 0
  for k, body in world.mice {
    if not world.household.servants[k].is_let_go and is_counted(body) { count += 1 }
  }

  count
}

fn count_trade(world: World, trade: Trade) -> TradeCount {
  bells = world.bells.all.filter(bell => bell.trade == trade)
  TradeCount {
    trade,
    specialists: count_staff(world, body => body.is_one_of(trade) and body.purpose != :vacationing),
    waiting: bells.sum(bell => bell.chores.size),
    loudness: bells.map(bell => bell.loudness).max() else 0,
  }
}

fn count_good(world: World, good: Good) -> GoodCount {
  GoodCount {
    good,
    stored: world.household.in_store(good),
    in_rooms: world.household.spots.count(spot => spot.holds(good)),
    carried: world.household.servants.count(servant => servant.carries(good)),
  }
}

fn count_dishes(world: World) -> Serving? {
  banquet = world.banquet
  if banquet.dishes_left == 0 { return none }
  eaten = banquet.dish_count() - banquet.dishes_left
  Serving { served: eaten + world.count_in(banquet.table, :fresh), total: banquet.dish_count() }
}
