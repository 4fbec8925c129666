// The daybook, which shows how long chores wait and how the emergencies went. It only reads.
import fields
import icons { Icon }
import extra/data_table
import ../life/chronicle { Emergency }
import ../life/daybook { WaitCount }
import ../rules/trades { Trade }
import ./chart { Chart }
import ./dyes
import ./plotting
import ./running
import ./wording

pub var is_open = false

pub fn toggle() {
  @is_open = not @is_open

  // In a window that scrolls, it may open out of sight.
  if @is_open { Window.scroll_into_view("daybook") }
}

pub view Opener() {
  <button id="daybook-opener" aria-expanded={@is_open} on.click={toggle()}>
    <Icon name={icons.notebook_pen}/>"Daybook"
  </button>
}

fn close() {
  @is_open = false
  Window.focus("daybook-opener")
}

pub view Panel() {
  <aside id="daybook" class="daybook" aria-label="The daybook" tabindex="0">
    <header>
      <h2>"Daybook " <small>{wording.clock(running.daybook.now)}</small></h2>
      <button class="ghost icon small" aria-label="Close the daybook" on.click={close()}>
        <Icon name={icons.x}/>
      </button>
    </header>
    <h3>"Waits " <small>"The means are of chores taken in the last 60 s."</small></h3>
    <Waits/>
    <Chart/>
    <h3>"Latest emergencies"</h3>
    if running.daybook.emergencies.is_empty() {
      <p>"There have been none yet. Throw a banquet, or spill some soot."</p>
    }
    <ol class="emergencies">
      for k, entry in running.daybook.emergencies key k { <Entry entry={entry}/> }
    </ol>
  </aside>
}

data WaitRow { trade: Trade?, work: Text, mean: Text, longest: Text, room: Text }

WaitRow is fields.Fields

fn row_of(count: WaitCount) -> WaitRow {
  WaitRow {
    trade: count.trade,
    work: count.trade?.workers else "Whole house",
    mean: wording.seconds(count.mean),
    longest: wording.seconds(count.longest?.ticks),
    room: count.longest?.room.title else "",
  }
}

view Waits() {
  live columns = [
    data_table.column("work", "Trade", sortable: false),
    data_table.column("mean", "Mean", sortable: false, numeric: true),
    data_table.column("longest", "Longest now", sortable: false, numeric: true),
    data_table.column("room", "Its room", sortable: false),
  ]

  live rows = ([running.daybook.whole_house] + running.daybook.trades).map(row_of)
  live table = data_table.table(@rows, row => row.work, @columns)

  <data_table.Table table={@table} label="Waits" class="waits" cards={false}>
    view cell(row, field) {
      if field == "work" and row.trade is some(trade) {
        <span style.color="{dyes.color_of(trade)}">{row.work}</span>
      } else {
        "{@table.cell_text(row, field)}"
      }
    }
  </data_table.Table>
}

table changes(has_staff_changed: Bool, has_practice_changed: Bool) -> Str {
  false | false => "Neither changed."
  true  | false => "The staff changed."
  false | true  => "Practice changed."
  true  | true  => "Both changed."
}

view Entry(entry: Emergency) {
  length = wording.seconds(entry.length(running.daybook.now))

  <li>
    <h4>
      <span>"{plotting.label_of(:emergency(entry.cause))} at {wording.clock(entry.began)}"</span>
      if entry.ended is none {
        <span class="unfinished">"Unfinished, {length} so far"</span>
      } else {
        <span>"Lasted {length}"</span>
      }
    </h4>
    <p>
      "Began with {entry.staff.with_commas()} staff and practice {if entry.was_practice_on { "on" } else { "off" }}. "
      {changes(entry.has_staff_changed, entry.has_practice_changed)}
    </p>
    <p>"{entry.novices.size.with_noun("non-specialist", "non-specialists")} took its chores."</p>
  </li>
}
