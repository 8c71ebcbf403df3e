// What the viewer sees of a winter: its figures, the camera and its subject, and the scene that
// they make. It only ever reads the winter. Where there's a `lag`, it's the share of the last turn
// that has still to be shown.
import shading { Vec2, saturate, vec2 }
import ../art/camera { focus_in_window }
import ../art/cast { Cast }
import ../art/light { Light }
import ../art/scene { Scene, arrange }
import ../art/squall
import ../life/calendar { season_at }
import ../life/winter { Winter }
import ./viewpoint { Viewpoint }

// The camera's subject is the bird who's `followed`, or else the huddle. `heat_view` eases from 0.0
// to 1.0 once the heat camera is on.
pub type Stage {
  pub readonly cast: Cast,
  pub readonly eye: Viewpoint,
  pub readonly followed: Size? = none,
  shows_heat: Bool = false,
  heat_view: F32 = 0,
}

pub fn Stage.new(season: Winter) -> Stage {
  Stage { cast: Cast(season), eye: Viewpoint(season.shelter.middle, 1.6) }
}

// ## The viewer's settings

// `aspect` is the window's width over its height.
pub fn Stage.resize(edit self, aspect: F32) { @eye.resize(aspect) }

pub fn Stage.set_heat_camera(edit self, is_on: Bool) { @shows_heat = is_on }

pub fn Stage.copy_settings(edit self, earlier: Stage) {
  @resize(earlier.eye.camera.aspect)
  (@shows_heat, @heat_view) = (earlier.shows_heat, earlier.heat_view)
}

// Whether the window and the heat camera are the same.
pub spec fn same_settings(a: Stage, b: Stage) -> Bool {
  identical(a.eye.camera.aspect, b.eye.camera.aspect)
    and a.shows_heat == b.shows_heat
    and identical(a.heat_view, b.heat_view)
}

// ## The camera and its subject

pub fn Stage.pan(edit self, from: Vec2, to: Vec2) { @eye.pan(from, to) }

// A bird who's followed stays in the middle.
pub fn Stage.zoom(edit self, scale: F32, at: Vec2) {
  @eye.zoom(scale, if @followed is none { at } else { focus_in_window })
}

pub fn Stage.follow_bird_at(edit self, at: Vec2, lag: F32) {
  if @cast.bird_at(at, @eye.camera, lag) is some(id) { @follow(id) }
}

pub fn Stage.follow_a_walker(edit self, season: Winter) { @follow(@next_walker(season)) }

// The first walker after the bird who's followed now, or just the next bird if nobody's walking.
fn Stage.next_walker(self, season: Winter) -> Size {
  (birds, first) = (season.colony.birds, @followed.map(id => id + 1) else 0)
  for id in first..first + birds.size {
    if birds[id % birds.size].doing == :walking_around { return id % birds.size }
  }

  first % birds.size
}

// Chicks are too small to see from afar, so unless the viewer is following a father, the camera
// goes to one who's near the front. If it can, it takes one who isn't behind a ridge.
pub fn Stage.show_chicks(edit self, season: Winter) {
  if @followed is not none { return }
  front = season.shelter.middle + vec2(0, season.shelter.radius * 1.6)
  living = List
    .filled_by(@cast.figures.size, id => id)
    .filter(id => season.colony.birds[id].fat > 0)
    .sorted_by(id => (@cast.figures[id].pose.at - front).length().to_int_clamped())
  nearest = living.first() else return
  @follow(living.first_where(id => not @cast.is_behind_ice(id)) else nearest)
}

pub fn Stage.show_huddle(edit self) {
  @followed = none
  @eye.reset()
}

fn Stage.follow(edit self, id: Size) {
  @followed = id
  @eye.close_in()
}

fn Stage.pinned(self, lag: F32) -> Vec2? { @followed.map(id => @cast.figures[id].pose_at(lag).at) }

// ## The scene

// Call this after each turn.
pub fn Stage.follow_birds(edit self, season: Winter) { @cast.follow_birds(season) }

// Call this after every change to the ice.
pub fn Stage.follow_ice(edit self, season: Winter) { @cast.follow_ice(season) }

// These go by the viewer's clock, and so go on in a pause.
pub fn Stage.animate(edit self, season: Winter, seconds: F32, lag: F32) {
  @cast.animate_blocks(seconds)
  @heat_view = saturate(@heat_view + (if @shows_heat { seconds } else { -seconds }) * 3)
  @eye.follow(@pinned(lag) else season.shelter.middle, seconds)
}

// `time` is the seconds that have been played.
pub fn Stage.scene(self, season: Winter, lag: F32, time: F32) -> Scene {
  lens = @eye.camera
  Scene {
    camera: lens,
    light: Light(
      season_at(season.turn),
      time,
      season.weather.wind.strength,
      lens.aspect,
      whiteout: squall.whiteout_at(season.turn, season.storms),
      heat_view: @heat_view,
    ),
    things: arrange(@cast.things(season, lag), lens),
    steam: @cast.steam(season, lag, time),
    bank: squall.bank_at(season.turn, season.storms),
    pinned: @pinned(lag),
  }
}
