// The figures that the daybook shows. Times are in the house's ticks.
import ../rules/trades { Trade }
import ./chronicle { Emergency, Mark }
import ./plan { Room }
import ./world { World }

pub data LongestWait { ticks: Int, room: Room }

// `trade` is none for the whole house.
pub data WaitCount { trade: Trade? = none, mean: Int? = none, longest: LongestWait? = none }

pub data Daybook {
  now: Int = 0,
  whole_house: WaitCount = WaitCount {},
  trades: List<WaitCount> = [],
  emergencies: List<Emergency> = [],
  marks: List<Mark> = [],
}

// One point on the chart: the house's mean wait, and the size of each trade.
pub data Sample { tick: Int, mean_wait: Int?, sizes: List<Size> }

pub fn read_daybook(world: World) -> Daybook {
  Daybook {
    now: world.ticks,
    whole_house: count_waits(world, none),
    trades: Trade.all.map(trade => count_waits(world, trade)),
    emergencies: world.chronicle.emergencies,
    marks: world.chronicle.marks,
  }
}

fn count_waits(world: World, trade: Trade?) -> WaitCount {
  longest = world.waits.oldest(trade, world.household).map(((at, since)) => {
    LongestWait { ticks: world.ticks - since, room: world.layout.sites[at].room }
  })

  WaitCount { trade, mean: world.waits.mean(trade), longest }
}
