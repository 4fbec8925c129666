// What the viewer can do to the house.
import icons { Icon }
import ../rules/trades { Trade }
import ./running
import ./stage

pub view Mischief() {
  <div class="mischief" role="group" aria-label="Make work">
    <button disabled={running.latest.feast is not none} on.click={running.give(:banquet)}>
      <Icon name={icons.party_popper}/>
      if running.latest.feast is some(feast) {
        "{feast.served} of {feast.total} dishes served"
      } else {
        "Throw a banquet"
      }
    </button>
    <button aria-pressed={stage.has_scuttle} on.click={stage.toggle_scuttle()}>
      <Icon name={icons.cloud_fog}/>"Spill soot"
    </button>
    <VacationButton trade={running.spotlight else :cooking}/>
  </div>
}

// It's for the cooks, unless the viewer has picked out another trade.
view VacationButton(trade: Trade) {
  live workers = trade.workers.lower_ascii()
  live absence = running.latest.absences.first_where(away => away.trade == trade)
  live has_specialists =
    running.latest.trades.any(count => count.trade == trade and count.specialists > 0)

  <button
    class="vacation"
    disabled={@absence is not none or not @has_specialists}
    on.click={running.give(:vacation(trade))}
  >
    <Icon name={icons.tree_palm}/>
    if @absence is some(away) {
      "{away.party_size} {@workers} are off for {away.seconds_left} s"
    } else {
      "Send the best {@workers} on vacation"
    }
  </button>
}
