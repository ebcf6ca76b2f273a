// The page: it steps the world and draws it on each frame.
import browser
import gpu
import graphics
import ./painter { Painter }
import ./world { World }

// A hidden tab gets no frames, and the world waits for it.
const longest_frame_ms = 250.0

var screen: HTMLCanvasElement? = none
var has_gpu: Bool? = none
var painter: Painter? = none

// A browser may take its GPU away, as after a long sleep, and then have none for a while.
task find_gpu {
  loop {
    @has_gpu = await gpu.start()
    if @has_gpu == true {
      @painter = Painter()
      await gpu.lost()
      @painter = none
    }

    await sleep(2s)
  }
}

task play {
  run while @screen is some(canvas)

  var world = World.new(1)
  var last_frame = await Window.next_frame()
  loop {
    now = await Window.next_frame()
    seconds = F32(min(now - last_frame, longest_frame_ms) / 1000.0)
    last_frame = now
    if @painter is some(painter) {
      graphics.resize_to_display(canvas)
      world.camera.resize(F32(canvas.width) / F32(max(canvas.height, 1)))
      world.step(seconds)
      painter.draw(world, canvas)
    }
  }
}

view Page() {
  <main>
    <canvas
      role="img"
      aria-label="A storybook savanna, where giraffes browse among acacias and amber scent drifts on the wind."
      on.mount={@screen = element}
    ></canvas>
    if @has_gpu == false { <p>"This page needs WebGPU."</p> }
  </main>
}
