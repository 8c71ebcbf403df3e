// The page: it finds a GPU, and draws the world on each frame.
import browser
import gpu
import graphics
import ./art/painter { Painter }
import ./world { World }

var screen: HTMLCanvasElement? = none
var graphics_card: GraphicsCard = :unknown

// Each GPU that the page is given has a new number, since nothing carries over from the last.
type GraphicsCard = unknown | missing | found(number: Int)

// A browser may take its GPU away, as after a long sleep, and then have none for a while.
task find_gpu {
  var number = 0
  loop {
    if await gpu.start() {
      number += 1
      @graphics_card = :found(number)
      await gpu.lost()
      @graphics_card = :unknown
    } else {
      @graphics_card = :missing
    }

    await sleep(2s)
  }
}

// The winter waits while there's no GPU, and then goes on from where it was.
task play {
  run while @screen is some(canvas)

  var world = World.new(1)
  loop {
    var last_frame = await Window.next_frame()
    card = @graphics_card
    if card is not :found(_) { continue }
    var painter = Painter(world.winter, world.scene())
    loop {
      now = await Window.next_frame()
      if @graphics_card != card { break }

      // A hidden tab gets no frames, so the gap is limited.
      world.pass(F32(min(now - last_frame, 250.0) / 1000.0))
      last_frame = now
      graphics.resize_to_display(canvas, most_pixels: 2_600_000)
      world.resize(F32(canvas.width) / F32(max(canvas.height, 1)))
      painter.paint(canvas, world.winter, world.scene())
    }
  }
}

view Page() {
  <main>
    <canvas
      role="img"
      aria-label="Thousands of emperor penguins huddle on the sea ice."
      on.mount={@screen = element}
    ></canvas>
    if @graphics_card == :missing { <p>"This page needs WebGPU."</p> }
  </main>
}
