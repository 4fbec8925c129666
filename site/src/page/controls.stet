// What the viewer can do to the house.
import icons { Icon }
import ../rules/trades { Trade }
import ./daybook
import ./lists { MuffleList, StaffList }
import ./running
import ./stage
import ./wording

pub view Mischief() {
  <div class="mischief" role="group" aria-label="Make work">
    <button disabled={running.census.banquet is not none} on.click={running.give(:banquet)}>
      <Icon name={icons.party_popper}/>
      if running.census.banquet is some(serving) {
        "{serving.served} of {serving.total} dishes served"
      } else {
        "Throw a banquet"
      }
    </button>
    <button aria-pressed={stage.has_scuttle} on.click={stage.toggle_scuttle()}>
      <Icon name={icons.cloud_fog}/>"Spill soot"
    </button>
    <VacationButton trade={running.vacation_trade}/>
  </div>
}

view VacationButton(trade: Trade) {
  live workers = trade.workers.lower_ascii()
  live absence = running.census.absences.first_where(away => away.trade == trade)
  live has_specialists =
    running.census.trades.any(count => count.trade == trade and count.specialists > 0)

  <button
    class="vacation"
    disabled={@absence is not none or not @has_specialists}
    on.click={running.give(:vacation(trade))}
  >
    <Icon name={icons.tree_palm}/>
    if @absence is some(away) {
      "{away.party_size} {@workers} are off for {away.seconds_left} s"
    } else {
      "Send the best {@workers} on vacation"
    }
  </button>
}

// The three controls, and what comes of them.
pub view Management() {
  <div class="management" role="group" aria-label="Run the house">
    <StaffList/>
    <label>
      "Practice"
      <input
        type="checkbox"
        role="switch"
        checked={running.is_practice_on}
        on.change={running.toggle_practice()}
      />
    </label>
    <MuffleList/>
    <p class="absent">
      if running.census.away > 0 { <span>"{running.census.away} on vacation"</span> }
      if running.census.leaving > 0 {
        <span>"{running.census.leaving.with_commas()} leaving"</span>
      }
    </p>
    <p class="mean-wait">
      "Mean wait " <strong>{wording.seconds(running.daybook.whole_house.mean)}</strong>
    </p>
    <daybook.Opener/>
  </div>
}
