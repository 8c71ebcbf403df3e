// What the viewer has chosen, and the pointer's and the keyboard's requests of the world.
import shading { Vec2, vec2 }
import extra/gestures { Motion }
import widgets/dialog
import widgets/shortcuts { Command }
import ../art/camera { focus_in_window }
import ../life/storms { Kind }
import ../world { Request }

pub table Tool | label: Str | hint: Str {
  wind         | "Wind"     | "Drag to swing the wind. A longer drag blows harder. Tap a bird to follow him."
  ice          | "Ice"      | "Draw across the snow to raise a ridge of ice."
  look         | "Look"     | "Drag to look around, and scroll or pinch to zoom."
}

pub table Pace | label: Str | rate: F32 {
  paused       | "Pause"    | 0
  steady       | "Play"     | 1
  fast         | "Hurry"    | 4
}

// A drag of the wind, whose ends are in pixels.
pub data Drag { from: Vec2, to: Vec2 }

pub var tool = Tool.wind
pub var pace = Pace.steady
pub var drag: Drag? = none
pub var shows_heat = false
pub var shows_help = false

// A tool's hint shows until it has been used, or for long enough to be read twice.
pub var shows_hint = true

task hide_hint {
  restart on @tool
  run while @shows_hint

  await sleep(25s)
  @shows_hint = false
}

// Fingers never lift together, so a pinch lasts until the last of them has.
var is_pinch = false

// Whether this drag has begun a ridge.
var has_ridge = false

var pointers = gestures.Pointers()
var listener = shortcuts.Listener()
var requests: List<Request> = []

pub fn ask(request: Request) { @requests.push(request) }

pub fn take_requests() -> List<Request> { replace(edit @requests, []) }

// ## The pointer

fn size_of(event: PointerEvent) -> Vec2 {
  vec2(F32(max(event.width, 1.0)), F32(max(event.height, 1.0)))
}

pub fn press(event: PointerEvent) {
  if event.button != 0 { return }
  @pointers.press(event)
  (@is_pinch, @has_ridge) = (@pointers.count() > 1, false)
}

// One pointer works the tool, and two move the camera whatever the tool is.
pub fn move(event: PointerEvent) {
  motion = @pointers.move(event) else return
  @shows_hint = false
  if @is_pinch or @tool == :look {
    @drag = none
    move_camera(motion, size_of(event))
    return
  }

  (to, size) = (vec2(F32(motion.x), F32(motion.y)), size_of(event))
  last = to - vec2(F32(motion.dx), F32(motion.dy))
  if @tool == :ice {
    (start, end) = (last / size, to / size)
    ask(if @has_ridge { :extend_ridge(start, end) } else { :begin_ridge(start, end) })
    @has_ridge = true
  } else {
    from = @drag?.from else last
    @drag = Drag { from, to }
    ask(:blow(from / size, to / size))
  }
}

pub fn lift(event: PointerEvent) {
  @drag = none
  if @pointers.lift(event) {
    ask(:follow(vec2(F32(event.x), F32(event.y)) / size_of(event)))
  }
}

pub fn cancel(event: PointerEvent) {
  @drag = none
  @pointers.cancel(event)
}

pub fn scroll(event: PointerEvent) {
  event.prevent_default()
  move_camera(gestures.wheel(event, always_zooms: true), size_of(event))
}

fn move_camera(motion: Motion, size: Vec2) {
  at = vec2(F32(motion.x), F32(motion.y)) / size
  ask(:pan(at - vec2(F32(motion.dx), F32(motion.dy)) / size, at))
  ask(:zoom(F32(motion.scale), at))
}

// ## Buttons and keys

pub type Order =
  | use_tool(Tool)
  | set_pace(Pace)
  | toggle_pause
  | toggle_heat
  | toggle_help
  | send(Request)

// A key moves the camera by a tenth of the window.
const to_the_east = focus_in_window + vec2(0.1, 0)
const to_the_south = focus_in_window + vec2(0, 0.1)

pub const commands: List<Command<Order>> = [
  Command { id: :send(:turn_wind(-0.4)), label: "Swing the wind counterclockwise", keys: "left" },
  Command { id: :send(:turn_wind(0.4)), label: "Swing the wind clockwise", keys: "right" },
  Command { id: :send(:strengthen_wind(0.2)), label: "Blow harder", keys: "up" },
  Command { id: :send(:strengthen_wind(-0.2)), label: "Blow more gently", keys: "down" },
  Command { id: :send(:raise_windbreak), label: "Raise a ridge upwind", keys: "r" },
  Command { id: :send(:put_ice_back), label: "Put the ice back", keys: "u" },
  Command { id: :use_tool(:wind), label: "Drag to blow", keys: "w" },
  Command { id: :use_tool(:ice), label: "Drag to raise ice", keys: "i" },
  Command { id: :use_tool(:look), label: "Drag to look around", keys: "l" },
  Command { id: :send(:pan(focus_in_window, to_the_east)), label: "Look west", keys: "shift+left" },
  Command {
    id: :send(:pan(to_the_east, focus_in_window)),
    label: "Look east",
    keys: "shift+right",
  },
  Command { id: :send(:pan(focus_in_window, to_the_south)), label: "Look north", keys: "shift+up" },
  Command {
    id: :send(:pan(to_the_south, focus_in_window)),
    label: "Look south",
    keys: "shift+down",
  },
  Command { id: :send(:zoom(1.5, focus_in_window)), label: "Zoom in", keys: "z" },
  Command { id: :send(:zoom(1 / 1.5, focus_in_window)), label: "Zoom out", keys: "x" },
  Command { id: :send(:follow_a_walker), label: "Follow a walker", keys: "f" },
  Command {
    id: :send(:follow(focus_in_window)),
    label: "Follow the bird in the middle",
    keys: "b",
  },
  Command { id: :send(:show_huddle), label: "Show the huddle", keys: "escape" },
  Command { id: :toggle_heat, label: "Heat camera", keys: "h" },
  Command { id: :toggle_pause, label: "Pause or play", keys: "p" },
  Command { id: :send(:begin_again), label: "Begin another winter", keys: "shift+n" },
  Command {
    id: :send(:begin_other_kind),
    label: "Begin the other kind of winter",
    keys: "shift+s",
  },
  Command { id: :toggle_help, label: "Help", keys: "?" },
]

pub table invitation_to(kind: Kind) -> Str {
  :ordinary => "Begin an ordinary winter"
  :stormy   => "Begin a storm winter"
}

// Once the eggs have hatched there's nothing to lose, and so no question.
pub action offer_other_kind(other: Kind, is_spring: Bool) {
  skip if running

  if is_spring
      or await dialog.confirm(
        "{invitation_to(other)}?",
        detail: "This winter will be lost.",
        accept: "Begin",
      ) {
    ask(:begin_other_kind)
  }
}

pub fn press_key(event: KeyEvent) {
  // A key could otherwise change the winter that the question is about.
  if offer_other_kind.running { return }
  if @listener.press(event, commands) is some(order) { obey(order) }
}

pub fn obey(order: Order) {
  match order {
    :use_tool(chosen) => (@tool, @shows_hint) = (chosen, true)
    :set_pace(chosen) => @pace = chosen
    :toggle_pause => @pace = if @pace == :paused { :steady } else { :paused }
    :toggle_heat => @shows_heat = not @shows_heat
    :toggle_help => @shows_help = not @shows_help
    :send(request) => ask(request)
  }
}
