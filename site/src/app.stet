// The House of Bells.
import widgets/toasts
import widgets/tooltips
import ./page/board
import ./page/controls
import ./page/running
import ./page/stage { Stage }
import ./page/toolbar

view Page() {
  <main class="house dark" on.keydown={toolbar.press_key(event)}>
    <Stage/>
    <toolbar.Toolbar/>
    <footer class="board">
      <h1>"The House " <span>"of Bells"</span></h1>
      <board.Plaques/>
      <board.History/>
      <controls.Mischief/>
    </footer>
    <toasts.ToastList/>
    <tooltips.Tooltips/>
    if running.has_gpu == false { <p class="no-gpu">"This page needs WebGPU."</p> }
  </main>
}
