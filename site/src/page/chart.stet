// The daybook's chart: the mean wait above the trades' sizes, with a flag for each mark below them.
import ../life/chronicle { charted_ticks }
import ../rules/trades { Trade }
import ./dyes
import ./plotting { first_charted, line_through, minutes_from, percent_across, scale_top }
import ./running
import ./wording

pub view Chart() {
  live start = first_charted(running.daybook.now)
  live longest = running.history.filter_map(sample => sample.mean_wait).max() else 0
  live largest = running.history.flat_map(sample => sample.sizes).max() else 0

  <div class="chart">
    <Plot
      title="The house's mean wait, in seconds"
      start={@start}
      top={scale_top(@longest)}
      unit={10}
    >
      <path
        class="wait"
        d={line_through(running.history.map(sample => (sample.tick, sample.mean_wait)))}
      />
    </Plot>
    <Plot title="Specialists in each trade" start={@start} top={scale_top(@largest)} unit={1}>
      for trade in Trade.all {
        sizes = running.history.map(sample => (sample.tick, some(Int(sample.sizes[Int(trade)]))))
        <path class={trade.name} d={line_through(sizes)} stroke="{dyes.color_of(trade)}"/>
      }
    </Plot>
    <div class="minutes" aria-hidden="true">
      for tick in minutes_from(@start) {
        <span style.left="{percent_across(tick, @start)}%">{wording.clock(tick)}</span>
      }
    </div>
    <Flags start={@start}/>
  </div>
}

// The scale shows values in multiples of `unit`. Its labels aren't in the SVG, which is stretched.
view Plot(title: Str, start: Int, top: Int, unit: Int, children: view()) {
  <h3>{title}</h3>
  <div class="plot">
    <div class="scale" aria-hidden="true">
      for height in [top, top / 2, 0] { <span>{(height / unit).with_commas()}</span> }
    </div>
    <svg
      role="img"
      aria-label="{title}, over the last six minutes"
      viewBox="{start} {-top} {charted_ticks} {top}"
      preserveAspectRatio="none"
    >
      <path class="grid" d="M{start},{-top / 2}h{charted_ticks}"/>
      for tick in minutes_from(start) { <path class="grid" d="M{tick},0V{-top}"/> }
      for k, mark in running.daybook.marks key k { <path class="mark" d="M{mark.tick},0V{-top}"/> }
      children()
    </svg>
  </div>
}

view Flags(start: Int) {
  live flags = plotting.flags_for(running.daybook.marks, start)

  <ol
    class="flags"
    aria-label="What happened"
    style.--rows="{@flags.map(flag => flag.row + 1).max() else 0}"
  >
    for k, flag in @flags key k {
      <li
        class.flipped={flag.from < flag.tick}
        style.left="{percent_across(flag.tick, start)}%"
        style.--row="{flag.row}"
      >
        <span>{flag.label}</span><span class="sr-only">" at {wording.clock(flag.tick)}"</span>
      </li>
    }
  </ol>
}
