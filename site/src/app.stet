// The House of Bells.
import widgets/toasts
import widgets/tooltips
import ./life/mouse { Mouse }
import ./life/waits { Waits }
import ./life/world { World }
import ./page/board
import ./page/controls
import ./page/daybook
import ./page/help
import ./page/keys
import ./page/lists
import ./page/running
import ./page/stage { Stage }
import ./page/toolbar
import ./rules/household { Household }

// The household can't see where a mouse is. So a chore is offered, and a thing is picked up or put
// down, only by the methods that are proved to go by where the mouse really stands.
claim never uses Household.offer except [World.listen]
claim never uses Household.advance except [World.handle_load]

// Nor can a mouse skip the walk, by being made afresh where it's wanted.
claim never uses Mouse.new except [World.new]

// `World.run_for` is let off the world's claims, so these keep it from ringing, teaching, dyeing or
// timing outside a tick, and from starting the household over.
claim never uses Household.ring except [World.tick]
claim never uses Household.learn except [World.tick]
claim never uses Mouse.take_stock except [World.tick]
claim never uses Waits.note except [World.tick]
claim never uses Household.new except [World.new]

view Page() {
  fn press_key(event: KeyEvent) {
    lists.notice_tab(event)
    keys.press(event)
  }

  <main class="house dark" on.keydown={press_key(event)}>
    <Stage/>
    <toolbar.Toolbar/>
    if help.is_open { <help.Help commands={keys.commands}/> }
    <footer class="board">
      <h1>"The House " <span>"of Bells"</span></h1>
      <board.Plaques/>
      <board.History/>
      <controls.Mischief/>
      <controls.Management/>
    </footer>
    if daybook.is_open { <daybook.Panel/> }
    <toasts.ToastList/>
    <tooltips.Tooltips/>
    if running.has_gpu == false { <p class="no-gpu">"This page needs WebGPU."</p> }
  </main>
}
