// A winter, and the viewer's part in it.
import shading { Vec2, vec2 }
import ./art/camera { tilt }
import ./art/scene { Scene }
import ./life/calendar { Day, turn_seconds }
import ./life/promises { clear_of, fit_together }
import ./life/storms { Kind }
import ./life/weather { Wind }
import ./life/winter { Winter, same_but_for_ice }
import ./page/report { Report }
import ./rules/colony { no_fat_gained }
import ./rules/floe { Spot }
import ./viewer/stage { Stage, same_settings }
import ./viewer/winters { Winters, keeps_the_comparison, same_moment, turns_later }

pub const usual_fathers = 2400
pub type Fathers = Int where 1 <= it <= 6000

// A slow machine, or a tab that was hidden, lets the winter fall behind and doesn't try to catch
// up.
const most_seconds_at_once: F32 = 0.25

// A drag of this share of the window's height makes the strongest wind.
const blizzard_drag: F32 = 0.45

// What the viewer can ask for. Points run from (0, 0) to (1, 1) across the window. A drag's first
// move raises a ridge, and each later one extends it.
pub type Request =
  | blow(from: Vec2, to: Vec2)
  | turn_wind(clockwise: F32)
  | strengthen_wind(amount: F32)
  | raise_ridge(from: Vec2, to: Vec2)
  | extend_ridge(from: Vec2, to: Vec2)
  | raise_windbreak
  | level_ice
  | put_ice_back
  | pan(from: Vec2, to: Vec2)
  | zoom(scale: F32, at: Vec2)
  | follow(at: Vec2)
  | follow_a_walker
  | show_huddle
  | begin_again
  | begin_other_kind
  | try_again

// `leveled` is the ice that the viewer last leveled, for as long as he can put it back. `ridge_end`
// is the ground that his latest drag of ice had got to, unless it was in the sky. `unplayed` is the
// seconds that have passed since the last turn, and `time` is all that have.
pub type World {
  winters: Winters,
  leveled: List<Spot> = [],
  ridge_end: Vec2? = none,
  count: Fathers,
  stage: Stage,
  unplayed: F32 = 0,
  time: F64 = 0.0,
}
  claim every method except [grant] {
    no_fat_gained(old @winters.yours.colony.birds, @winters.yours.colony.birds)
  }
  // Birds only move, and time only passes, as turns are played.
  claim every method except [grant, pass, play_turn] {
    same_moment(old @winters.yours, @winters.yours)
  }
  // Only a request or the clock changes either winter.
  claim every pub method except [grant, pass] { identical(@winters, old @winters) }
  // There's only an offer to put ice back while none stands, and only a request makes or ends one.
  claim @leveled.is_empty() or @winters.yours.colony.ice().is_empty()
  claim fit_together(@leveled)
  claim every pub method except [grant] { @leveled == old @leveled }

pub fn World.new(
  seed: Int,
  count: Fathers = usual_fathers,
  first_day: Day = 1,
  kind: Kind = :ordinary,
) -> World {
  season = Winter(count, seed, first_day: first_day, kind: kind)
  World { stage: Stage(season), winters: Winters(season), count }
}

// This is the viewer's own, which is the one that's drawn.
pub fn World.winter(self) -> read Winter { @winters.yours }

// `aspect` is the window's width over its height.
pub fn World.resize(edit self, aspect: F32) { @stage.resize(aspect) }

pub fn World.set_heat_camera(edit self, is_on: Bool) { @stage.set_heat_camera(is_on) }

pub fn World.grant(edit self, request: Request) {
  // Short of beginning another winter, nothing that the viewer asks for feeds or moves a bird.
  claim if request is :begin_again | :begin_other_kind | :try_again {
    @winters.left_alone is none
  } else {
    same_moment(old @winters.yours, @winters.yours) and keeps_the_comparison(old @winters, @winters)
  }

  // Looking isn't touching.
  claim if request is :pan(_, _) | :zoom(_, _) | :follow(_) | :follow_a_walker | :show_huddle {
    identical(@winters, old @winters)
  }

  // Working the ice tells the birds nothing new of each other or of the wind.
  claim if request is :raise_ridge(_, _)
      | :extend_ridge(_, _)
      | :raise_windbreak
      | :level_ice
      | :put_ice_back {
    same_but_for_ice(old @winters.yours, @winters.yours)
  }

  claim if request is :level_ice { @winters.yours.colony.ice().is_empty() }

  // The offer is of just what the last leveling took away. It lasts until it's taken, new ice rises
  // or a winter begins.
  spec old_ice = old @winters.yours.colony.ice()
  claim match request {
    :level_ice => @leveled == if old_ice.is_empty() { old @leveled } else { old_ice }
    :put_ice_back | :begin_again | :begin_other_kind | :try_again => @leveled.is_empty()
    else => if @winters.yours.colony.ice().size > old_ice.size {
      @leveled.is_empty()
    } else {
      @leveled == old @leveled
    }
  }

  // Taking it raises every block that no bird is in the way of. With no offer, nothing happens.
  claim if request is :put_ice_back {
    if old @leveled.is_empty() {
      identical(self, old self)
    } else {
      @winters.yours.colony.ice() == clear_of(old @winters.yours.colony.floe.spots, old @leveled)
    }
  }

  // It never raises ice anywhere else.
  claim if request is :put_ice_back {
    every block in @winters.yours.colony.ice() { old_ice.has(block) or (old @leveled).has(block) }
  }

  // The window and the heat camera are the viewer's, and outlast a winter.
  claim same_settings(old @stage, @stage)

  match request {
    :blow(from, to) => @winters.hold_wind(@wind_of(to - from))
    :turn_wind(clockwise) => @winters.turn_wind(clockwise)
    :strengthen_wind(amount) => @winters.strengthen_wind(amount)
    :raise_ridge(from, to) => @draw_ridge(none, from, to)
    :extend_ridge(from, to) => @draw_ridge(@ridge_end, from, to)
    :raise_windbreak => @raise_ridge(@windbreak())
    :level_ice => @level_ice()
    :put_ice_back => @put_ice_back()
    :pan(from, to) => @stage.pan(from, to)
    :zoom(scale, at) => @stage.zoom(scale, at)
    :follow(at) => @stage.follow_bird_at(at, @lag())
    :follow_a_walker => @stage.follow_a_walker(@winters.yours)
    :show_huddle => @stage.show_huddle()
    :begin_again => self = @new_winter(@winters.yours.seed + 1, 1, @winters.yours.kind)
    :begin_other_kind => self = @new_winter(@winters.yours.seed + 1, 1, @winters.yours.kind.other())
    :try_again =>
      self = @new_winter(@winters.yours.seed, @winters.yours.first_day, @winters.yours.kind)
  }
}

fn World.new_winter(self, seed: Int, first_day: Day, kind: Kind) -> World {
  var next = World(seed, count: @count, first_day: first_day, kind: kind)
  next.stage.copy_settings(@stage)
  next
}

// The wind that looks, on the slanted ground, as if it blows along a drag.
fn World.wind_of(self, drag: Vec2) -> Wind {
  seen = drag * vec2(@stage.eye.camera.aspect, 1)
  Wind { angle: (seen.y / tilt).atan2(seen.x), strength: seen.length() / blizzard_drag }
}

// A line across the wind that would shelter the huddle if it stood where the camera is looking.
// If a storm is on its way, that's the wind to keep off.
fn World.windbreak(self) -> List<Vec2> {
  threat = if @winters.yours.outlook() is :coming(origin, _) {
    origin.blizzard()
  } else {
    @winters.yours.weather.wind
  }

  reach = threat.downwind() * (@winters.yours.shelter.radius * 1.2 + 2)
  middle = @stage.eye.camera.focus - reach
  [middle - reach.perpendicular() * 0.8, middle + reach.perpendicular() * 0.8]
}

// The ground may have moved under the pointer since the drag `reached` it, so the ridge goes on
// from there.
fn World.draw_ridge(edit self, reached: Vec2?, from: Vec2, to: Vec2) {
  var path = @stage.eye.camera.path_under(from, to)
  if reached is some(end) { path.insert(0, end) }
  @raise_ridge(path)
  @ridge_end = @stage.eye.camera.ground_under(to)
}

fn World.raise_ridge(edit self, path: [Vec2]) {
  @winters.raise_ridge(path)
  if not @winters.yours.colony.ice().is_empty() { @leveled.clear() }
  @stage.follow_ice(@winters.yours)
}

fn World.level_ice(edit self) {
  if @winters.yours.colony.ice().is_empty() { return }
  @leveled = @winters.yours.colony.ice()
  @winters.level_ice()
  @stage.follow_ice(@winters.yours)
}

fn World.put_ice_back(edit self) {
  if @leveled.is_empty() { return }
  @winters.put_ice_back(@leveled)
  @leveled.clear()
  @stage.follow_ice(@winters.yours)
}

// The winter goes `pace` times as fast as the viewer's clock.
pub fn World.pass(edit self, seconds: F32, pace: F32) {
  // At any pace, the winter that's left alone has one plain turn for each of the viewer's.
  claim if old @winters.yours.is_over() {
    keeps_the_comparison(old @winters, @winters)
  } else if @winters.left_alone is not none or not @winters.yours.is_over() {
    identical(
      @winters.untouched(),
      turns_later(old @winters.untouched(), @winters.yours.turn - old @winters.yours.turn),
    )
  }

  claim (@winters.left_alone is none) == (old @winters.left_alone is none)

  played = min(seconds * pace, most_seconds_at_once)
  @time += played
  @unplayed += played
  while @unplayed >= turn_seconds {
    @unplayed -= turn_seconds
    @play_turn()
  }

  @stage.animate(@winters.yours, seconds, @lag())
}

fn World.play_turn(edit self) {
  was_over = @winters.yours.is_over()
  @winters.play_turn()
  @stage.follow_birds(@winters.yours)
  if @winters.yours.is_over() and not was_over { @stage.show_chicks(@winters.yours) }
}

// The share of the last turn that has still to be shown.
fn World.lag(self) -> F32 { 1 - @unplayed / turn_seconds }

pub fn World.report(self) -> Report {
  Report.of(
    @winters.yours,
    left_alone: @winters.left_alone,
    followed: @stage.followed,
    can_put_ice_back: not @leveled.is_empty(),
  )
}

pub fn World.scene(self) -> Scene { @stage.scene(@winters.yours, @lag(), F32(@time)) }
