// A winter with its viewer. This passes each of his requests to the part of viewer/ that it's
// about, and keeps the clock.
import shading { Vec2, vec2 }
import ./art/camera { tilt }
import ./art/scene { Scene }
import ./life/calendar { Day, turn_seconds }
import ./life/promises { clear_of }
import ./life/storms { Kind }
import ./life/weather { Wind }
import ./life/winter { Winter, same_but_for_ice }
import ./page/report { Report }
import ./rules/colony { no_fat_gained }
import ./rules/floe { Spot }
import ./viewer/icework { Icework }
import ./viewer/stage { Stage, same_settings }
import ./viewer/winters { Winters, keeps_the_comparison, same_moment, turns_later }

part viewer/promises

pub const usual_fathers = 2400
pub type Fathers = Int where 1 <= it <= 6000

// A slow machine, or a tab that was hidden, lets the winter fall behind and doesn't try to catch
// up.
const most_seconds_at_once: F32 = 0.25

// A drag of this share of the window's height makes the strongest wind.
const blizzard_drag: F32 = 0.45

// What the viewer can ask for. Points run from (0, 0) to (1, 1) across the window. A drag's first
// move begins a ridge, and each later one extends it.
pub type Request =
  | blow(from: Vec2, to: Vec2)
  | turn_wind(clockwise: F32)
  | strengthen_wind(amount: F32)
  | begin_ridge(from: Vec2, to: Vec2)
  | extend_ridge(from: Vec2, to: Vec2)
  | raise_windbreak
  | level_ice
  | put_ice_back
  | pan(from: Vec2, to: Vec2)
  | zoom(scale: F32, at: Vec2)
  | follow(at: Vec2)
  | follow_a_walker
  | show_huddle
  | begin_again
  | begin_other_kind
  | try_again

// `unplayed` is the seconds that have passed since the last turn, and `time` is all that have.
pub type World {
  winters: Winters,
  ice: Icework,
  stage: Stage,
  count: Fathers,
  unplayed: F32 = 0,
  time: F64 = 0.0,
}
  claim every method except [grant] {
    no_fat_gained(old @winters.yours.colony.birds, @winters.yours.colony.birds)
  }
  // Birds only move, and time only passes, as turns are played.
  claim every method except [grant, pass, play_turn] {
    same_moment(old @winters.yours, @winters.yours)
  }
  // Only a request or the clock changes either winter.
  claim every pub method except [grant, pass] { identical(@winters, old @winters) }
  // There's only an offer to put ice back while none stands, and only a request makes or ends one.
  claim @ice.offer.is_empty() or @winters.yours.colony.ice().is_empty()
  claim every pub method except [grant] { @ice.offer == old @ice.offer }
  // The stage keeps up with the ice.
  claim @stage.cast.blocks.size == @winters.yours.colony.ice().size

pub fn World.new(
  seed: Int,
  count: Fathers = usual_fathers,
  first_day: Day = 1,
  kind: Kind = :ordinary,
) -> World {
  season = Winter(count, seed, first_day: first_day, kind: kind)
  World { stage: Stage(season), winters: Winters(season), ice: Icework(), count }
}

// This is the viewer's own, which is the one that's drawn.
pub fn World.winter(self) -> read Winter { @winters.yours }

// `aspect` is the window's width over its height.
pub fn World.resize(edit self, aspect: F32) { @stage.resize(aspect) }

pub fn World.set_heat_camera(edit self, is_on: Bool) { @stage.set_heat_camera(is_on) }

pub fn World.grant(edit self, request: Request) {
  // viewer/promises.stet spells these out.
  claim spares_the_birds(request, old self, self)
  claim looking_is_not_touching(request, old self, self)
  claim ice_changes_only_ice(request, old self, self)
  claim offer_lasts(request, old self, self)
  claim offer_is_honored(request, old self, self)

  // The window and the heat camera are the viewer's, and outlast a winter.
  claim same_settings(old @stage, @stage)

  match request {
    :blow(from, to) => @winters.hold_wind(@wind_of(to - from))
    :turn_wind(clockwise) => @winters.turn_wind(clockwise)
    :strengthen_wind(amount) => @winters.strengthen_wind(amount)
    :begin_ridge(from, to) => @ice.begin_ridge(edit @winters, @stage.eye.camera, from, to)
    :extend_ridge(from, to) => @ice.extend_ridge(edit @winters, @stage.eye.camera, from, to)
    :raise_windbreak => @ice.raise_windbreak(edit @winters, @stage.eye.camera)
    :level_ice => @ice.level(edit @winters)
    :put_ice_back => @ice.put_back(edit @winters)
    :pan(from, to) => @stage.pan(from, to)
    :zoom(scale, at) => @stage.zoom(scale, at)
    :follow(at) => @stage.follow_bird_at(at, @lag())
    :follow_a_walker => @stage.follow_a_walker(@winters.yours)
    :show_huddle => @stage.show_huddle()
    :begin_again => self = @new_winter(@winters.yours.seed + 1, 1, @winters.yours.kind)
    :begin_other_kind => self = @new_winter(@winters.yours.seed + 1, 1, @winters.yours.kind.other())
    :try_again =>
      self = @new_winter(@winters.yours.seed, @winters.yours.first_day, @winters.yours.kind)
  }

  @stage.follow_ice(@winters.yours)
}

fn World.new_winter(self, seed: Int, first_day: Day, kind: Kind) -> World {
  var next = World(seed, count: @count, first_day: first_day, kind: kind)
  next.stage.copy_settings(@stage)
  next
}

// The wind that looks, on the slanted ground, as if it blows along a drag.
fn World.wind_of(self, drag: Vec2) -> Wind {
  seen = drag * vec2(@stage.eye.camera.aspect, 1)
  Wind { angle: (seen.y / tilt).atan2(seen.x), strength: seen.length() / blizzard_drag }
}

// The winter goes `pace` times as fast as the viewer's clock.
pub fn World.pass(edit self, seconds: F32, pace: F32) {
  // At any pace, the winter that's left alone has one plain turn for each of the viewer's.
  claim if old @winters.yours.is_over() {
    keeps_the_comparison(old @winters, @winters)
  } else if @winters.left_alone is not none or not @winters.yours.is_over() {
    identical(
      @winters.untouched(),
      turns_later(old @winters.untouched(), @winters.yours.turn - old @winters.yours.turn),
    )
  }

  claim (@winters.left_alone is none) == (old @winters.left_alone is none)

  played = min(seconds * pace, most_seconds_at_once)
  @time += played
  @unplayed += played
  while @unplayed >= turn_seconds {
    @unplayed -= turn_seconds
    @play_turn()
  }

  @stage.animate(@winters.yours, seconds, @lag())
}

fn World.play_turn(edit self) {
  was_over = @winters.yours.is_over()
  @winters.play_turn()
  @stage.follow_birds(@winters.yours)
  if @winters.yours.is_over() and not was_over { @stage.show_chicks(@winters.yours) }
}

// The share of the last turn that has still to be shown.
fn World.lag(self) -> F32 { 1 - @unplayed / turn_seconds }

pub fn World.report(self) -> Report {
  Report.of(
    @winters.yours,
    left_alone: @winters.left_alone,
    followed: @stage.followed,
    can_put_ice_back: not @ice.offer.is_empty(),
  )
}

pub fn World.scene(self) -> Scene { @stage.scene(@winters.yours, @lag(), F32(@time)) }
