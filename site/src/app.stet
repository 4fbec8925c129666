// The page: it steps the world, and draws it on each frame.
import browser
import gpu
import graphics
import ./art/scene { Scene }
import ./lens { Lens }
import ./life/world { World }

// The first picture is of a house that has just begun to stir.
const head_start: F32 = 34

var screen: HTMLCanvasElement? = none
var has_gpu: Bool? = none
var lens = Lens()

// A browser may take its GPU away, as after a long sleep, and then have none for a while.
task find_gpu {
  loop {
    @has_gpu = await gpu.start()
    if @has_gpu == true {
      await gpu.lost()
      @has_gpu = none
    }

    await sleep(2s)
  }
}

task play {
  run while @has_gpu == true and @screen is some(canvas)

  var house = World(1)
  house.run_for(head_start)
  scenery = Scene(house.layout)
  var last_frame = await Window.next_frame()
  loop {
    now = await Window.next_frame()

    // A hidden tab gets no frames, so the gap is limited.
    house.run_for(F32(min(now - last_frame, 100.0) / 1000.0))
    last_frame = now
    graphics.resize_to_display(canvas)
    @lens.resize(F32(canvas.client_width), F32(canvas.client_height))
    scenery.draw(canvas, @lens.camera(), house)
  }
}

view Page() {
  <main>
    <canvas role="img" aria-label="A dollhouse, cut open." on.mount={@screen = element}></canvas>
    if @has_gpu == false { <p>"This page needs WebGPU."</p> }
  </main>
}
