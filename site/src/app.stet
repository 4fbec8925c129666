// The House of Bells.
import ./page/running
import ./page/stage { Stage }

view Page() {
  <main class="house dark">
    <Stage/>
    if running.has_gpu == false { <p class="no-gpu">"This page needs WebGPU."</p> }
  </main>
}
