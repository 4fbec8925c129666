// What the rules know about one mouse. Where it's standing is no concern of theirs.
import ./ringing { Loudness }
import ./tolerance { Level, Tolerance }
import ./trades { Good, Trade, trade_count }

// A job is either fetching and then delivering, or collecting and then returning. Once a used thing
// has been picked up, its spot is free for the next chore.
pub table Stage | has_claim: Bool | is_carrying: Bool | is_clearing: Bool {
  fetching      | true            | false             | false
  delivering    | true            | true              | false
  collecting    | true            | false             | true
  returning     | false           | true              | true
}

// A job remembers why it was taken, and there can't be one whose ringing was bearable.
pub data Job { spot: Size, good: Good, stage: Stage, heard: Loudness, tolerated: Level }
  where heard > tolerated

pub fn Job.trade(self) -> Trade {
  claim result == trades.whose_work(@good, @stage is :collecting | :returning)

  if @stage.is_clearing { @good.cleared_by } else { @good.brought_by }
}

pub data Servant {
  tolerances: [Tolerance; trade_count],
  job: Job? = none,
  is_on_vacation: Bool = false,
  is_let_go: Bool = false,
}

pub fn Servant.tolerance(self, trade: Trade) -> Level { @tolerances[Int(trade)].level }

pub fn Servant.lowest_tolerance(self) -> Level {
  claim every trade: Trade { result <= @tolerance(trade) }
  claim any trade: Trade { result == @tolerance(trade) }

  var lowest = @tolerances[0].level
  for k in 1..trade_count { lowest = min(lowest, @tolerances[k].level) }
  lowest
}

pub fn Servant.is_free(self) -> Bool { @job is none and not @is_on_vacation and not @is_let_go }

pub fn Servant.carries(self, good: Good) -> Bool {
  claim result == (@job is some(job) and job.good == good and job.stage is :delivering | :returning)

  @job is some(job) and job.good == good and job.stage.is_carrying
}

pub fn Servant.has_claimed(self, spot: Int) -> Bool {
  claim result == (@job is some(job) and job.spot == spot and job.stage != :returning)

  @job is some(job) and job.spot == spot and job.stage.has_claim
}

pub fn Servant.works_at(self, trade: Trade) -> Bool { @job is some(job) and job.trade() == trade }

// One tick of practice at the job in hand, if practice is on, and of disuse for every other trade.
pub fn Servant.learn(edit self, is_practice_on: Bool) {
  claim @has_learned_since(old self, is_practice_on)

  practiced = if is_practice_on and @job is some(job) { Int(job.trade()) } else { -1 }
  for k in 0..trade_count { @tolerances[k] = @tolerances[k].after_tick(k == practiced) }
}

pub spec fn Servant.has_learned_since(self, before: Servant, is_practice_on: Bool) -> Bool {
  @job == before.job
    and @is_on_vacation == before.is_on_vacation
    and @is_let_go == before.is_let_go
    and every trade: Trade {
      @tolerances[Int(trade)]
        == before.tolerances[Int(trade)].after_tick(is_practice_on and before.works_at(trade))
    }
}

// Practice lowers the very tolerance that the bells are measured against, and no other.
pub proof fn practice_makes_keen(before: Servant, after: Servant, trade: Trade) {
  require after.has_learned_since(before, true)

  spec was = before.tolerance(trade)
  spec now = after.tolerance(trade)

  claim if before.works_at(trade) { now < was or now == tolerance.keenest }
  claim if not before.works_at(trade) { now > was or now == before.tolerances[Int(trade)].inborn }
}

// Without practice, even a mouse that's at work gets duller, until it's as it was born.
pub proof fn none_grows_keen_without_practice(before: Servant, after: Servant, trade: Trade) {
  require after.has_learned_since(before, false)

  spec was = before.tolerance(trade)
  spec now = after.tolerance(trade)

  claim now >= was and (now > was or now == before.tolerances[Int(trade)].inborn)
}
