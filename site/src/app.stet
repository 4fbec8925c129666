// The House of Bells.
import widgets/toasts
import widgets/tooltips
import ./life/world { World }
import ./page/board
import ./page/controls
import ./page/running
import ./page/stage { Stage }
import ./page/toolbar
import ./rules/household { Household }

// The household has to be told where a mouse is, so only the method that's proved to tell it the
// truth may offer a chore.
claim never uses Household.offer except [World.listen]

view Page() {
  <main class="house dark" on.keydown={toolbar.press_key(event)}>
    <Stage/>
    <toolbar.Toolbar/>
    <footer class="board">
      <h1>"The House " <span>"of Bells"</span></h1>
      <board.Plaques/>
      <board.History/>
      <controls.Mischief/>
    </footer>
    <toasts.ToastList/>
    <tooltips.Tooltips/>
    if running.has_gpu == false { <p class="no-gpu">"This page needs WebGPU."</p> }
  </main>
}
