// The page: it steps the world, and draws it on each frame.
import browser
import gpu
import graphics
import ./art/scene { Scene }
import ./lens { Lens }
import ./life/layout { Layout }

var screen: HTMLCanvasElement? = none
var has_gpu: Bool? = none
var lens = Lens()

// A browser may take its GPU away, as after a long sleep, and then have none for a while.
task find_gpu {
  loop {
    @has_gpu = await gpu.start()
    if @has_gpu == true {
      await gpu.lost()
      @has_gpu = none
    }

    await sleep(2s)
  }
}

task play {
  run while @has_gpu == true and @screen is some(canvas)

  scenery = Scene(Layout())
  loop {
    _ = await Window.next_frame()
    graphics.resize_to_display(canvas)
    @lens.resize(F32(canvas.client_width), F32(canvas.client_height))
    scenery.draw(canvas, @lens.camera())
  }
}

view Page() {
  <main>
    <canvas role="img" aria-label="A dollhouse, cut open." on.mount={@screen = element}></canvas>
    if @has_gpu == false { <p>"This page needs WebGPU."</p> }
  </main>
}
