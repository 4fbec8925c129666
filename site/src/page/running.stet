// Keeps the world going, and draws it on each frame.
import browser
import gpu
import ../art/scene { Scene }
import ../life/world { World }
import ./stage

// The first picture is of a house that has just begun to stir.
const head_start: F32 = 42

pub var has_gpu: Bool? = none

// What's on the GPU. The world itself is on the CPU, and so outlasts it.
var scenery: Scene? = none

// A browser may take its GPU away, as after a long sleep, and then have none for a while.
task find_gpu {
  loop {
    @has_gpu = await gpu.start()
    if @has_gpu == true {
      @scenery = Scene()
      await gpu.lost()
      @scenery = none
    }

    await sleep(2s)
  }
}

task play {
  run while stage.screen is some(canvas) and @has_gpu is not none

  var house = World(1)
  house.run_for(head_start)
  var last_frame = await Window.next_frame()
  loop {
    now = await Window.next_frame()

    // A hidden tab gets no frames, so the gap is limited.
    seconds = F32(min(now - last_frame, 250.0) / 1000.0)
    last_frame = now
    if @scenery is some(ready) {
      house.run_for(seconds)
      stage.fit_to(canvas)
      ready.draw(canvas, stage.lens.camera(), house)
    }
  }
}
