// What the viewer can do to the house.
import icons { Icon }
import ./running
import ./stage

pub view Mischief() {
  <div class="mischief" role="group" aria-label="Make work">
    <button disabled={running.latest.feast is not none} on.click={running.give(:banquet)}>
      <Icon name={icons.party_popper}/>
      if running.latest.feast is some(feast) {
        "{feast.served} of {feast.total} dishes served"
      } else {
        "Throw a banquet"
      }
    </button>
    <button aria-pressed={stage.has_scuttle} on.click={stage.toggle_scuttle()}>
      <Icon name={icons.cloud_fog}/>"Spill soot"
    </button>
  </div>
}
