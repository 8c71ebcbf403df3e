// A winter, and the viewer's part in it.
import shading { Vec2, vec2 }
import ./art/camera { tilt }
import ./art/figure { Figure }
import ./art/ice { Block }
import ./art/light { Light }
import ./art/scene { Scene, Thing }
import ./life/meters
import ./life/weather { Wind }
import ./life/winter { Winter, turn_seconds }
import ./viewpoint { Viewpoint }

const fathers = 2400

// A slow machine, or a tab that was hidden, lets the winter fall behind and doesn't try to catch
// up.
const most_seconds_at_once: F32 = 0.25

// A drag of this share of the window's height makes the strongest wind.
const blizzard_drag: F32 = 0.45

// What the viewer can ask for. Points run from (0, 0) to (1, 1) across the window.
pub type Request =
  | blow(from: Vec2, to: Vec2)
  | adjust_wind(turn: F32, stronger: F32)
  | raise_ridge(from: Vec2, to: Vec2)
  | level_ice
  | pan(by: Vec2)
  | zoom(scale: F32, at: Vec2)
  | follow(at: Vec2)
  | follow_a_walker
  | show_huddle

// `unplayed` is the seconds that have passed since the last turn, and `time` is all that have.
pub type World {
  pub readonly winter: Winter,
  figures: List<Figure>,
  blocks: List<Block> = [],
  eye: Viewpoint,
  pub readonly followed: Size? = none,
  unplayed: F32 = 0,
  time: F64 = 0.0,
}

pub fn World.new(seed: Int, count: Size = fathers) -> World {
  season = Winter(count, seed)
  World {
    figures: List.filled_by(season.colony.birds.size, id => Figure(season, id)),
    eye: Viewpoint(season.shelter.middle, 1.6),
    winter: season,
  }
}

// `aspect` is the window's width over its height.
pub fn World.resize(edit self, aspect: F32) { @eye.resize(aspect) }

pub fn World.grant(edit self, request: Request) {
  match request {
    :blow(from, to) => @winter.weather.hold(@wind_of(to - from))
    :adjust_wind(turn, stronger) => @winter.weather.adjust(turn, stronger)
    :raise_ridge(from, to) => @raise_ridge(from, to)
    :level_ice => @level_ice()
    :pan(by) => @eye.pan(by)
    :zoom(scale, at) =>
      @eye.zoom(scale, if @followed is none { at } else { camera.focus_in_window })
    :follow(at) => if @bird_at(at) is some(id) { @follow(id) }
    :follow_a_walker => @follow(@next_walker())
    :show_huddle => @show_huddle()
  }
}

// The wind that looks, on the slanted ground, as if it blows along a drag.
fn World.wind_of(self, drag: Vec2) -> Wind {
  seen = drag * vec2(@eye.camera.aspect, 1)
  Wind { angle: (seen.y / tilt).atan2(seen.x), strength: seen.length() / blizzard_drag }
}

fn World.raise_ridge(edit self, from: Vec2, to: Vec2) {
  start = @eye.camera.ground_under(from) else return
  @winter.raise_ridge(start, @eye.camera.ground_under(to) else return)
  for spot in @winter.colony.ice()[@blocks.size..] {
    @blocks.push(Block(meters.of(spot), @blocks.size))
  }
}

fn World.level_ice(edit self) {
  @winter.level_ice()
  @blocks.clear()
}

// The bird whose shoulders are nearest to a point of the window, if any is within a finger's width.
fn World.bird_at(self, uv: Vec2) -> Size? {
  lens = @eye.camera
  var nearest: Size? = none, least = 0.025 + 0.5 / lens.span
  for id, figure in @figures {
    shoulders = lens.project(figure.pose.at) - vec2(0, 0.65 * lens.scale_at(figure.pose.at))
    distance = (shoulders - lens.from_window(uv)).length()
    if distance < least { (nearest, least) = (id, distance) }
  }

  nearest
}

// The first walker after the bird who's followed now, or just the next bird if nobody's walking.
fn World.next_walker(self) -> Size {
  (birds, first) = (@winter.colony.birds, @followed.map(id => id + 1) else 0)
  for id in first..first + birds.size {
    if birds[id % birds.size].doing == :walking_around { return id % birds.size }
  }

  first % birds.size
}

fn World.follow(edit self, id: Size) {
  @followed = id
  @eye.close_in()
}

fn World.show_huddle(edit self) {
  @followed = none
  @eye.reset()
}

// The winter goes `pace` times as fast as the viewer's clock.
pub fn World.pass(edit self, seconds: F32, pace: F32) {
  played = min(seconds * pace, most_seconds_at_once)
  @time += played
  @unplayed += played
  while @unplayed >= turn_seconds {
    @unplayed -= turn_seconds
    @winter.play_turn()
    for id, edit figure in @figures { figure.follow(@winter, id) }
  }

  for edit block in @blocks { block.rise(seconds) }
  @eye.follow(@pinned() else @winter.shelter.middle, seconds)
}

// The share of the last turn that has still to be shown.
fn World.lag(self) -> F32 { 1 - @unplayed / turn_seconds }

fn World.pinned(self) -> Vec2? { @followed.map(id => @figures[id].pose_at(@lag()).at) }

pub fn World.scene(self) -> Scene {
  var things = @blocks.map(block => Thing.block(block))
  for figure in @figures { things.push(:father(figure.pose_at(@lag()))) }
  for kept in @winter.colony.eggs {
    if @figures[kept.father].egg_at(meters.of(kept.at), @lag()) is some(egg) {
      things.push(:egg(egg))
    }
  }

  light = Light(@winter.season(), F32(@time), @winter.weather.wind.strength, @eye.camera.aspect)
  Scene(@eye.camera, light, things, @pinned())
}
