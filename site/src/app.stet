// The page: it finds a GPU, passes the viewer's requests to the world, and paints it on each frame.
import browser
import gpu
import graphics
import url
import widgets/dialog
import widgets/tooltips
import ./art/painter { Painter }
import ./life/calendar { Day }
import ./life/storms { Kind }
import ./page/controls
import ./page/panels { Father, Masthead, Spring, Tally }
import ./page/report { Report }
import ./page/toolbar { Help, Toolbar, WindArrow }
import ./world { Fathers, World, usual_fathers }

// The page makes its first world, and only a request makes another.
claim never uses World.new except [first_world, World.grant]

var screen: HTMLCanvasElement? = none
var graphics_card: GraphicsCard = :unknown
var latest: Report? = none

// Figures that changed on every frame couldn't be read.
const milliseconds_between_reports = 200.0

// Each GPU that the page is given has a new number, since nothing carries over from the last.
type GraphicsCard = unknown | missing | found(number: Int)

// A browser may take its GPU away, as after a long sleep, and then have none for a while.
task find_gpu {
  var number = 0
  loop {
    if await gpu.start() {
      number += 1
      @graphics_card = :found(number)
      await gpu.lost()
      @graphics_card = :unknown
    } else {
      @graphics_card = :missing
    }

    await sleep(2s)
  }
}

// An address such as /?fathers=600&day=30&storms=1 sets the size of the colony, the day to begin on
// and the kind of winter.
fn first_world(address: Str) -> World {
  count = Fathers.of(number_in(address, "fathers") else usual_fathers) else usual_fathers
  first_day = Day.of(number_in(address, "day") else 1) else 1
  kind: Kind = if number_in(address, "storms") == 1 { :stormy } else { :ordinary }
  World(1, count: count, first_day: first_day, kind: kind)
}

fn number_in(address: Str, name: Str) -> Int? {
  parts = try url.parse(address)
  (try url.find_param(try parts.query, name)).to_int()
}

// The winter waits while there's no GPU, and then goes on from where it was.
task play {
  run while @screen is some(canvas)

  claim first_world.calls.size <= 1

  var world = first_world(Window.address()), reported_at = -milliseconds_between_reports
  loop {
    var last_frame = await Window.next_frame()
    card = @graphics_card
    if card is not :found(_) { continue }
    var painter = Painter(world.winter(), world.scene())
    loop {
      now = await Window.next_frame()
      if @graphics_card != card { break }
      graphics.resize_to_display(canvas, most_pixels: 2_600_000)
      world.resize(F32(max(canvas.width, 1)) / F32(max(canvas.height, 1)))
      for request in controls.take_requests() { world.grant(request) }
      world.set_heat_camera(controls.shows_heat)
      world.pass(F32((now - last_frame) / 1000.0), controls.pace.rate)
      last_frame = now
      painter.paint(canvas, world.winter(), world.scene())
      if now - reported_at >= milliseconds_between_reports {
        (@latest, reported_at) = (world.report(), now)
      }
    }
  }
}

view Page() {
  <main class="dark" on.keydown={controls.press_key(event)}>
    <canvas
      role="img"
      aria-label="Thousands of emperor penguins huddle on the sea ice, in blowing snow."
      data-tool={controls.tool.name}
      on.mount={@screen = element}
      on.pointerdown={controls.press(event)}
      on.pointermove={controls.move(event)}
      on.pointerup={controls.lift(event)}
      on.pointercancel={controls.cancel(event)}
      on.wheel={controls.scroll(event)}
    ></canvas>
    if controls.drag is some(drag) { <WindArrow drag={drag}/> }
    if @graphics_card == :missing {
      <p class="notice glass">"This page needs WebGPU."</p>
    } else if @latest is some(news) {
      <Masthead news={news}/>
      if news.is_spring {
        <Spring news={news}/>
      } else if news.portrait is some(portrait) {
        <Father portrait={portrait}/>
      } else {
        <Tally news={news}/>
      }
      <Toolbar news={news}/>
    }
    if controls.shows_help { <Help/> }
    <dialog.ConfirmDialog/>
    // An open tooltip keeps its words, so it has to go when the eraser's button changes.
    <tooltips.Tooltips key={@latest?.can_put_ice_back == true}/>
  </main>
}
