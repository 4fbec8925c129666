// The small buttons in the corner, and the keys for everything.
import icons { Icon }
import widgets/shortcuts { Command }
import ../life/staff { staff_step }
import ./chimes
import ./controls
import ./daybook
import ./help { Help }
import ./running
import ./stage

type Action =
  | banquet
  | scuttle
  | vacation
  | fewer_staff
  | more_staff
  | practice
  | daybook
  | pause
  | hurry
  | sound
  | explain
  | stop_following

const commands: List<Command<Action>> = [
  Command { id: :banquet, label: "Throw a banquet", keys: "b" },
  Command { id: :scuttle, label: "Take up the soot, or put it down", keys: "s" },
  Command { id: :vacation, label: "Send the best of a trade on vacation", keys: "v" },
  Command { id: :fewer_staff, label: "Let {staff_step} mice go", keys: "l" },
  Command { id: :more_staff, label: "Recall {staff_step} mice", keys: "r" },
  Command { id: :practice, label: "Turn practice off or on", keys: "t" },
  Command { id: :daybook, label: "Open the daybook, or close it", keys: "d" },
  Command { id: :pause, label: "Pause", keys: "p" },
  Command { id: :hurry, label: "Fast forward", keys: "f" },
  Command { id: :sound, label: "Hear the bells", keys: "h" },
  Command { id: :explain, label: "How the house works", keys: "?" },
  Command { id: :stop_following, label: "Stop following a mouse", keys: "escape" },
]

var listener = shortcuts.Listener()
var is_explaining = false

// The staff's list counts as a text field, but it has no use for letters, so the keys work there
// too.
pub fn press_key(event: KeyEvent) {
  controls.notice_tab(event)
  key = KeyEvent { ..event, in_text_field: false }
  if @listener.press(key, commands) is some(chosen) and not event.repeat { perform(chosen) }
}

fn perform(chosen: Action) {
  match chosen {
    :banquet => running.give(:banquet)
    :scuttle => stage.toggle_scuttle()
    :vacation => running.give(:vacation(running.spotlight else :cooking))
    :fewer_staff => controls.step_staff(-1)
    :more_staff => controls.step_staff(1)
    :practice => running.toggle_practice()
    :daybook => daybook.toggle()
    :pause => running.toggle_pace(:paused)
    :hurry => running.toggle_pace(:hurried)
    :sound => chimes.toggle()
    :explain => @is_explaining = true
    :stop_following => running.stop_following()
  }
}

pub view Toolbar() {
  <div class="toolbar" role="group" aria-label="Settings">
    <Tool label="Pause" aria-pressed={running.pace == :paused} on.click={perform(:pause)}>
      <Icon name={icons.pause}/>
    </Tool>
    <Tool label="Fast forward" aria-pressed={running.pace == :hurried} on.click={perform(:hurry)}>
      <Icon name={icons.fast_forward}/>
    </Tool>
    <Tool label="Hear the bells" aria-pressed={chimes.is_on} on.click={perform(:sound)}>
      <Icon name={icons.bell_ring}/>
    </Tool>
    <Tool label="How the house works" on.click={perform(:explain)}>
      <Icon name={icons.book_open}/>
    </Tool>
  </div>
  if @is_explaining {
    <Help commands={commands} on.close={@is_explaining = false}/>
  }
}

view Tool(label: Str, children: view(), ...button) {
  <button class="icon" aria-label={label} data-tip={label} ...>children()</button>
}
