// What the viewer can do to the house.
import icons { Icon }
import ../life/plan { Room }
import ../life/staff { Staff, mouse_count, staff_step }
import ../rules/trades { Trade }
import ./browsing { browse }
import ./daybook
import ./running
import ./stage
import ./wording

const staffs: List<Staff> = List.filled_by(mouse_count / staff_step, k => (k + 1) * staff_step)
const rooms: List<Room?> = [none] + Room.all.map(room => some(room))

live staff_list =
  browse(staffs, running.staff, size => "{size}", on.choose: running.choose_staff(value))

// A step is from the number that the list shows, even if that hasn't counted yet.
pub fn step_staff(steps: Int) {
  @staff_list.settle()
  running.step_staff(steps)
}

pub view Mischief() {
  <div class="mischief" role="group" aria-label="Make work">
    <button disabled={running.census.banquet is not none} on.click={running.give(:banquet)}>
      <Icon name={icons.party_popper}/>
      if running.census.banquet is some(serving) {
        "{serving.served} of {serving.total} dishes served"
      } else {
        "Throw a banquet"
      }
    </button>
    <button aria-pressed={stage.has_scuttle} on.click={stage.toggle_scuttle()}>
      <Icon name={icons.cloud_fog}/>"Spill soot"
    </button>
    <VacationButton trade={running.spotlight else :cooking}/>
  </div>
}

// It's for the cooks, unless the viewer has picked out another trade.
view VacationButton(trade: Trade) {
  live workers = trade.workers.lower_ascii()
  live absence = running.census.absences.first_where(away => away.trade == trade)
  live has_specialists =
    running.census.trades.any(count => count.trade == trade and count.specialists > 0)

  <button
    class="vacation"
    disabled={@absence is not none or not @has_specialists}
    on.click={running.give(:vacation(trade))}
  >
    <Icon name={icons.tree_palm}/>
    if @absence is some(away) {
      "{away.party_size} {@workers} are off for {away.seconds_left} s"
    } else {
      "Send the best {@workers} on vacation"
    }
  </button>
}

// The three controls, and what comes of them.
pub view Management() {
  <div class="management" role="group" aria-label="Run the house">
    <label>
      "Staff"
      <select
        value={@staff_list.shown}
        on.change={@staff_list.choose(value)}
        on.keydown={@staff_list.press(event, event.key.parse_digits(10) is not none)}
        on.blur={@staff_list.settle()}
      >
        for size in staffs { <option value="{size}">{size.with_commas()}</option> }
      </select>
    </label>
    <label>
      "Practice"
      <input
        type="checkbox"
        role="switch"
        checked={running.is_practice_on}
        on.change={running.toggle_practice()}
      />
    </label>
    <MuffleList/>
    <p class="absent">
      if running.census.away > 0 { <span>"{running.census.away} on vacation"</span> }
      if running.census.leaving > 0 {
        <span>"{running.census.leaving.with_commas()} leaving"</span>
      }
    </p>
    <p class="mean-wait">
      "Mean wait " <strong>{wording.seconds(running.daybook.whole_house.mean)}</strong>
    </p>
    <daybook.Opener/>
  </div>
}

fn title_of(room: Room?) -> Text { room?.title else "No room" }

// Whether Tab has been pressed since the Muffle list or its label was. The focus also leaves and
// comes back for the help or another window, so losing it says nothing of how the viewer got there.
var came_by_tab = false

pub fn notice_tab(key: KeyEvent) {
  if key.key == "Tab" and not (key.ctrl or key.alt or key.meta) { @came_by_tab = true }
}

view MuffleList() {
  live list = browse(rooms, running.muffled, title_of, on.choose: running.choose_muffled(value))

  // A letter mustn't both pick a room and be one of the page's keys. Someone who tabbed here is
  // typing a name, but a click only leaves the focus behind.
  fn can_spell(key: Str) -> Bool {
    @came_by_tab and key.size == 1 and key.lower_ascii()[0] is 'a'..='z' | ' '
  }

  <label class="muffle" on.pointerdown={@came_by_tab = false}>
    "Muffle"
    <select
      value={@list.shown}
      on.change={@list.choose(value)}
      on.keydown={@list.press(event, can_spell(event.key))}
      on.blur={@list.settle()}
    >
      <option value="">{title_of(none)}</option>
      for room in Room.all { <option value={room.name}>{room.title}</option> }
    </select>
  </label>
}
