// What the viewer can do to the house.
import icons { Icon }
import ../life/world { mouse_count, staff_step }
import ../rules/trades { Trade }
import ./daybook
import ./running
import ./stage
import ./wording

pub view Mischief() {
  <div class="mischief" role="group" aria-label="Make work">
    <button disabled={running.latest.feast is not none} on.click={running.give(:banquet)}>
      <Icon name={icons.party_popper}/>
      if running.latest.feast is some(feast) {
        "{feast.served} of {feast.total} dishes served"
      } else {
        "Throw a banquet"
      }
    </button>
    <button aria-pressed={stage.has_scuttle} on.click={stage.toggle_scuttle()}>
      <Icon name={icons.cloud_fog}/>"Spill soot"
    </button>
    <VacationButton trade={running.spotlight else :cooking}/>
  </div>
}

// It's for the cooks, unless the viewer has picked out another trade.
view VacationButton(trade: Trade) {
  live workers = trade.workers.lower_ascii()
  live absence = running.latest.absences.first_where(away => away.trade == trade)
  live has_specialists =
    running.latest.trades.any(count => count.trade == trade and count.specialists > 0)

  <button
    class="vacation"
    disabled={@absence is not none or not @has_specialists}
    on.click={running.give(:vacation(trade))}
  >
    <Icon name={icons.tree_palm}/>
    if @absence is some(away) {
      "{away.party_size} {@workers} are off for {away.seconds_left} s"
    } else {
      "Send the best {@workers} on vacation"
    }
  </button>
}

// The two controls, and what comes of them.
pub view Management() {
  <div class="management" role="group" aria-label="Run the house">
    <label>
      "Staff"
      <select value={running.staff} on.change={running.choose_staff(value)}>
        for size in staff_step..=mouse_count by staff_step {
          <option value="{size}">{size.with_commas()}</option>
        }
      </select>
    </label>
    <label>
      "Practice"
      <input
        type="checkbox"
        role="switch"
        checked={running.is_practice_on}
        on.change={running.toggle_practice()}
      />
    </label>
    <p class="absent">
      if running.latest.away > 0 { <span>"{running.latest.away} on vacation"</span> }
      if running.latest.leaving > 0 {
        <span>"{running.latest.leaving.with_commas()} leaving"</span>
      }
    </p>
    <p class="mean-wait">
      "Mean wait " <strong>{wording.seconds(running.book.house.mean)}</strong>
    </p>
    <daybook.Opener/>
  </div>
}
