// The lists for the staff and for the room to muffle. Each is a `browse` and a view that shows it.
import ../life/plan { Room }
import ../life/staff { Staff, mouse_count, staff_step }
import ./browsing { browse }
import ./running

// ## Staff

const staffs: List<Staff> = List.filled_by(mouse_count / staff_step, k => (k + 1) * staff_step)

live staff_list =
  browse(staffs, running.staff, size => "{size}", on.choose: running.choose_staff(value))

fn can_spell_number(key: Str) -> Bool { key.parse_digits(10) is not none }

pub view StaffList() {
  <label>
    "Staff"
    <select
      value={@staff_list.shown}
      on.change={@staff_list.choose(value)}
      on.keydown={@staff_list.press(event, can_spell_number(event.key))}
      on.blur={@staff_list.settle()}
    >
      for size in staffs { <option value="{size}">{size.with_commas()}</option> }
    </select>
  </label>
}

// A step is from the number that the list shows, even if that hasn't counted yet. One past either
// end does nothing.
pub fn step_staff(steps: Int) {
  @staff_list.settle()
  if Staff.of(running.staff + steps * staff_step) is some(size) { running.choose_staff(size) }
}

// ## Muffle

const rooms: List<Room?> = [none] + Room.all.map(room => some(room))

live muffle_list =
  browse(rooms, running.muffled, title_of, on.choose: running.choose_muffled(value))

fn title_of(room: Room?) -> Text { room?.title else "No room" }

// Whether Tab has been pressed since the Muffle list or its label was. The focus also leaves and
// comes back for the help or another window, so losing it says nothing of how the viewer got there.
var came_by_tab = false

// The Tab that brings the focus here is pressed somewhere else, so the whole page listens for it.
pub fn notice_tab(key: KeyEvent) {
  if key.key == "Tab" and not (key.ctrl or key.alt or key.meta) { @came_by_tab = true }
}

// A letter mustn't both pick a room and be one of the page's keys. Someone who tabbed here is
// typing a name, but a click only leaves the focus behind.
fn can_spell_room(key: Str) -> Bool {
  @came_by_tab and key.size == 1 and key.lower_ascii()[0] is 'a'..='z' | ' '
}

pub view MuffleList() {
  <label class="muffle" on.pointerdown={@came_by_tab = false}>
    "Muffle"
    <select
      value={@muffle_list.shown}
      on.change={@muffle_list.choose(value)}
      on.keydown={@muffle_list.press(event, can_spell_room(event.key))}
      on.blur={@muffle_list.settle()}
    >
      <option value="">{title_of(none)}</option>
      for room in Room.all { <option value={room.name}>{room.title}</option> }
    </select>
  </label>
}
