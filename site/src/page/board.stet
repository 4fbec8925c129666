// The bell board along the bottom: how many mice follow each trade, and how that has changed.
import icons { Icon }
import ../art/bells { uproar }
import ../life/census { TradeCount }
import ../life/staff { mouse_count }
import ../rules/trades { Trade }
import ./dyes
import ./running

const history_label = "The size of each trade, over up to six minutes"

pub view Plaques() {
  live doing = if running.is_practice_on { "learning" } else { "at work" }

  <div class="plaques" role="group" aria-label="Trades">
    for count in running.census.trades { <Plaque count={count}/> }
    <div
      class="plaque reserve"
      role="group"
      aria-label="Reserve"
      tabindex="0"
      data-tip="Mice with no trade. They sleep until a bell gets too loud."
    >
      <span class="name"><Icon name={icons.moon}/>"Reserve"</span>
      <strong>{running.census.reserve.with_commas()}</strong>
      <small>"{running.census.learners.with_commas()} {@doing}"</small>
    </div>
  </div>
}

view Plaque(count: TradeCount) {
  <button
    class="plaque plain {count.trade.name}"
    style.color="{dyes.color_of(count.trade)}"
    aria-label={count.trade.workers}
    aria-pressed={running.spotlight == count.trade}
    data-tip="Pick them out in the house"
    on.click={running.toggle_spotlight(count.trade)}
  >
    <span class="name" style.--swing="{min(F32(count.loudness) / uproar, 1.3) * 30}deg">
      <Icon name={icons.bell}/>{count.trade.workers}
    </span>
    <strong>"{count.specialists}"</strong>
    <small>"{count.waiting} to do"</small>
  </button>
}

// The trades are stacked from the bottom up, so the space above them is everyone else.
pub view History() {
  live history = running.history.map(sample => sample.sizes)
  live tallest = max(@history.map(counts => counts.sum()).max() else 0, mouse_count / 2)

  <svg
    class="history"
    role="img"
    tabindex="0"
    aria-label={history_label}
    data-tip={history_label}
    viewBox="0 {-@tallest} {max(@history.size - 1, 1)} {@tallest}"
    preserveAspectRatio="none"
  >
    for trade in Trade.all.reversed() {
      <polygon points={outline(@history, trade)} fill="{dyes.color_of(trade)}"/>
    }
  </svg>
}

fn outline(history: [List<Size>], trade: Trade) -> Text {
  tops = List.filled_by(history.size, k => "{k},{-history[k][..Int(trade) + 1].sum()}")
  "0,0 {tops.join(" ")} {max(history.size - 1, 0)},0"
}

expect outline([[1, 2, 3], [10, 20, 30]], :dishes) == "0,0 0,-3 1,-30 1,0"
