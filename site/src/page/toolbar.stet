// The small buttons in the corner.
import icons { Icon }
import ./chimes
import ./help
import ./running

pub view Toolbar() {
  <div class="toolbar" role="group" aria-label="Settings">
    <Tool
      label="Pause"
      aria-pressed={running.pace == :paused}
      on.click={running.toggle_pace(:paused)}
    >
      <Icon name={icons.pause}/>
    </Tool>
    <Tool
      label="Fast forward"
      aria-pressed={running.pace == :hurried}
      on.click={running.toggle_pace(:hurried)}
    >
      <Icon name={icons.fast_forward}/>
    </Tool>
    <Tool label="Hear the bells" aria-pressed={chimes.is_on} on.click={chimes.toggle()}>
      <Icon name={icons.bell_ring}/>
    </Tool>
    <Tool label="How the house works" on.click={help.open()}>
      <Icon name={icons.book_open}/>
    </Tool>
  </div>
}

view Tool(label: Str, children: view(), ...button) {
  <button class="icon" aria-label={label} data-tip={label} ...>children()</button>
}
