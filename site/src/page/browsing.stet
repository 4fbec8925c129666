// Going through a list by keyboard, so that only the choice where the viewer stops counts. A closed
// list would report each one on the way, just as it does a pointer's choice. So its keys are worked
// here, and whatever it still reports counts at once.
import widgets/list_keys { Typeahead }

const patience = 1s

// `chosen` is the choice that's in force, and `name_of` gives what's typed for one.
pub helper browse<T: Copy + Equal + Owned>(
  choices: [T],
  chosen: T,
  name_of: fn(T) -> Text,
  on.choose: T,
) {
  // Where the keys have got to, until that counts.
  var passing: Size? = none
  var typed = Typeahead()
  pub live shown = if @passing is some(at) { choices[at] } else { chosen }

  pub fn choose(choice: T) {
    @passing = none
    on.choose(choice)
  }

  pub fn settle() {
    if @passing is not none { choose(@shown) }
    @typed = Typeahead()
  }

  action settle_later() {
    restart if running

    await sleep(patience)

    // While a list is dropped down, the page doesn't hear its keys.
    while not Window.find("select:is(:open)", "").is_empty() { await sleep(100ms) }
    settle()
  }

  // `can_spell` says that the key may be part of a name, and then the page doesn't get it too.
  pub fn press(key: KeyEvent, can_spell: Bool) {
    settle_later()
    if key.ctrl or key.alt or key.meta { return }
    at = choices.find(@shown)
    move = list_keys.move_for(key.key, :column) else list_keys.move_for(key.key, :row)
    if move is some(way) {
      @passing = list_keys.item_after(way, at, choices.size, :stop, _ => true)
      @typed = Typeahead()
    } else if can_spell and @typed.add(key.key, 0) {
      // The typeahead's clock stands still, since a name goes on until the viewer stops.
      @passing = @typed.item_named(at, choices.size, k => name_of(choices[k]))
      key.stop_propagation()
    } else if key.key == "Enter" and @passing is not none {
      settle()
    } else if key.key == " " or key.key.char_count() > 1 {
      // The browser picks nothing by these, but drops the list down or leaves it.
      return
    }

    key.prevent_default()
  }
}
