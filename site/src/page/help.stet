// The page that explains the house, with a running count of its goods.
import widgets/dialog
import widgets/shortcuts { Command }
import ../life/staff { mouse_count }
import ../rules/trades { Good }
import ./running

pub var is_open = false

pub fn open() { @is_open = true }

table plural(good: Good) -> Str {
  :plate => "plates"
  :sheet => "sheets"
  :coal  => "lumps of coal"
  :soot  => "heaps of soot"
}

pub view Help<T: Copy + Equal + Owned>(commands: [Command<T>]) {
  <dialog.Dialog class="help" aria-label="How the house works" on.close={@is_open = false}>
    // Otherwise the button would get the focus, and the help would open scrolled to its end.
    <h2 tabindex="-1" autofocus>"How the house works"</h2>
    <p>
      "Nobody gives orders to these {mouse_count.with_commas()} mice. A chore rings its room's bell, harder the longer it waits, and a mouse goes when the ringing that reaches it is more than it can bear."
    </p>
    <p>
      "Practice makes a mouse keener on that one bell, and disuse dulls it again. So trades grow up by themselves, and dye the aprons. Everyone else sleeps in the attic until there's an uproar."
    </p>
    <p>
      <strong>"Staff"</strong>
      " sets how many mice work here. The dullest are let go first. Each finishes its job and goes to live in the garden's tree, and raising the staff recalls the last to go. While "
      <strong>"Practice"</strong>
      " is off, even a mouse at work grows duller, so the trades die out."
    </p>
    <p>
      <strong>"Muffle"</strong>
      " ties a cloth round one room's bells. Its chores ring half as hard, so they wait longer for a mouse. One that's already ringing gets no quieter, and one that's left long enough still ends up as loud as any."
    </p>
    <p>
      "To pick the staff or a room by keyboard, Tab to its list and type the number or the name, or use the arrows. Your choice counts after a second without a key, or as soon as you press Enter or leave the list."
    </p>
    <p>
      "The "
      <strong>"Daybook"</strong>
      " shows the difference, in the house's own time. A chore's wait runs from its first ring until a mouse takes it, and a mean is of the chores taken in the last minute. The chart flags each banquet, soot emergency, vacation and change of a control. Each of the latest ten emergencies has its length, and how many mice took its chores without being specialists. Try a banquet with the whole staff, and then with 600."
    </p>
    <p>"Nothing is ever lost. Even the cinders are blacked, and go back on the heap."</p>
    <ul class="ledger">
      for count in running.census.goods {
        <li>
          <strong>"{count.stored + count.in_rooms + count.carried} {plural(count.good)}"</strong>
          ": {count.stored} in store, {count.in_rooms} in use and {count.carried} being carried"
        </li>
      }
    </ul>
    <shortcuts.Sheet commands={commands}/>
    <p>
      "Tab to the picture, and then + and − zoom it, the arrow keys move it and 0 shows it all. Enter follows the mouse in the ring, or spills soot there."
    </p>
    <footer>
      <button class="primary" on.click={@is_open = false}>"Back to the house"</button>
    </footer>
  </dialog.Dialog>
}
