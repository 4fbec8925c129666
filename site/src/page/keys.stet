// The keys that work anywhere on the page.
import widgets/shortcuts { Command }
import ../life/staff { staff_step }
import ./chimes
import ./daybook
import ./help
import ./lists
import ./running
import ./stage

pub type Action =
  | banquet
  | scuttle
  | vacation
  | fewer_staff
  | more_staff
  | practice
  | daybook
  | pause
  | hurry
  | sound
  | explain
  | stop_following

pub const commands: List<Command<Action>> = [
  Command { id: :banquet, label: "Throw a banquet", keys: "b" },
  Command { id: :scuttle, label: "Take up the soot, or put it down", keys: "s" },
  Command { id: :vacation, label: "Send the best of a trade on vacation", keys: "v" },
  Command { id: :fewer_staff, label: "Let {staff_step} mice go", keys: "l" },
  Command { id: :more_staff, label: "Recall {staff_step} mice", keys: "r" },
  Command { id: :practice, label: "Turn practice off or on", keys: "t" },
  Command { id: :daybook, label: "Open the daybook, or close it", keys: "d" },
  Command { id: :pause, label: "Pause", keys: "p" },
  Command { id: :hurry, label: "Fast forward", keys: "f" },
  Command { id: :sound, label: "Hear the bells", keys: "h" },
  Command { id: :explain, label: "How the house works", keys: "?" },
  Command { id: :stop_following, label: "Stop following a mouse", keys: "escape" },
]

var listener = shortcuts.Listener()

// A list counts as a text field, but it keeps to itself any key that spells a choice. So those that
// get here are the page's.
pub fn press(event: KeyEvent) {
  key = KeyEvent { ..event, in_text_field: false }
  if @listener.press(key, commands) is some(chosen) and not event.repeat { perform(chosen) }
}

fn perform(chosen: Action) {
  match chosen {
    :banquet => running.give(:banquet)
    :scuttle => stage.toggle_scuttle()
    :vacation => running.give(:vacation(running.vacation_trade))
    :fewer_staff => lists.step_staff(-1)
    :more_staff => lists.step_staff(1)
    :practice => running.toggle_practice()
    :daybook => daybook.toggle()
    :pause => running.toggle_pace(:paused)
    :hurry => running.toggle_pace(:hurried)
    :sound => chimes.toggle()
    :explain => help.open()
    :stop_following => running.stop_following()
  }
}
