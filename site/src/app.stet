// The page: it finds a GPU, and draws the world on each frame.
import browser
import gpu
import graphics
import ./world { World }

var screen: HTMLCanvasElement? = none
var has_gpu: Bool? = none

// A browser may take its GPU away, as after a long sleep, and then have none for a while.
task find_gpu {
  loop {
    @has_gpu = await gpu.start()
    if @has_gpu == true {
      await gpu.lost()
      @has_gpu = none
    }

    await sleep(2s)
  }
}

task play {
  run while @has_gpu == true and @screen is some(canvas)

  var world = World.new(1)
  var last_frame = await Window.next_frame()
  loop {
    now = await Window.next_frame()

    // A hidden tab gets no frames, so the gap is limited.
    world.pass(F32(min(now - last_frame, 250.0) / 1000.0))
    last_frame = now
    graphics.resize_to_display(canvas, most_pixels: 2_600_000)
    world.resize(F32(canvas.width) / F32(max(canvas.height, 1)))
    world.draw(canvas)
  }
}

view Page() {
  <main>
    <canvas
      role="img"
      aria-label="Thousands of emperor penguins huddle on the sea ice."
      on.mount={@screen = element}
    ></canvas>
    if @has_gpu == false { <p>"This page needs WebGPU."</p> }
  </main>
}
