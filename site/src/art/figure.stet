// How a bird carries himself. This follows what he does, a little behind, and never affects it.
import math { pi }
import shading { Vec2, direction, mix, random, saturate, sin, smoothstep, vec2 }
import ../life/meters
import ../life/winter { Winter }
import ../rules/bird { Doing, most_warmth }
import ./chick { Chick }
import ./egg { Egg }
import ./penguin { Penguin }
import ./scene { Thing }

const gait_a_turn: F32 = 0.7

// `gait` is the angle that he has reached in his waddle, and `sway` is how far that rocks him.
// `stride` is how far he moved in the last turn, and `steam` runs from 0.0 to 1.0. His egg opens
// when `hatching` passes 1.0.
pub type Figure {
  pub readonly pose: Penguin,
  stride: Vec2 = Vec2.zero(),
  gait: F32,
  sway: F32 = 0,
  pub readonly steam: F32 = 0,
  hatching: F32 = 0,
}

pub fn Figure.new(winter: Winter, id: Size) -> Figure {
  at = meters.of(winter.colony.floe.spots[id])
  pose = Penguin { at, facing: resting_way(winter, id, at), height: 0.88 + random(id) * 0.2 }
  var figure = Figure { pose, gait: F32(id) }
  figure.follow(winter, id)
  figure
}

// A standing bird turns his back on the wind and on the open snow.
fn resting_way(winter: Winter, id: Size, at: Vec2) -> Vec2 {
  whim = direction(F32(id) * 2.4) * 0.5
  (winter.shelter.toward_middle(at) * 0.8 + winter.shelter.downwind + whim).normalize_or_zero()
}

// How far he lifts his head and his flippers.
table bearing(doing: Doing) -> (F32, F32) {
  :walking_around   => (0.75, 0.55)
  :getting_out      => (1, 1)
  :shuffling_closer => (0.1, 0)
  else              => (0, 0)
}

// Call this after each turn.
pub fn Figure.follow(edit self, winter: Winter, id: Size) {
  @keep_up(meters.of(winter.colony.floe.spots[id]))
  @pose.warmth = F32(winter.colony.birds[id].warmth) / most_warmth
  @pose.crowding = mix(@pose.crowding, winter.memories[id].cover, 0.5)
  if winter.colony.birds[id].doing == :spent {
    @sink()
  } else if winter.is_over() {
    @greet_chick(id)
  } else {
    @carry_on(winter, id)
  }
}

fn Figure.keep_up(edit self, at: Vec2) {
  (@stride, @pose.at) = (at - @pose.at, at)
  @gait += gait_a_turn
  @sway = mix(@sway, smoothstep(0.003, 0.05, @stride.length()) * 0.13, 0.3)
}

fn Figure.carry_on(edit self, winter: Winter, id: Size) {
  (doing, memory) = (winter.colony.birds[id].doing, winter.memories[id])
  if doing.is_standing() {
    @turn_toward(resting_way(winter, id, @pose.at), 0.04)
  } else {
    @turn_toward(@stride.normalize_or_zero(), 0.25)
  }

  // Heads come up as a wave passes, which shows it as a ripple of gold.
  is_in_wave = doing == :giving_way and memory.wave.is_stepping(winter.turn)
  @ease_toward(if is_in_wave { (F32(1), F32(0)) } else { bearing(doing) }, doing == :getting_out)

  // Snow sticks to a bird who stands in the wind, and is shaken off as he walks.
  blast = saturate(F32(memory.exposure - 130) / 160)
  @pose.frost = mix(@pose.frost, if doing == :walking_around { 0 } else { blast }, 0.025)
}

// A bird who's spent slumps over his egg, and the snow covers him.
fn Figure.sink(edit self) {
  @ease_toward((0, 0), false)
  @pose.height = mix(@pose.height, 0.5, 0.01)
  @pose.buried = mix(@pose.buried, 1, 0.004)
}

// Each father turns to the viewer, and his egg hatches in its own time.
fn Figure.greet_chick(edit self, id: Size) {
  @turn_toward(direction(pi / 2 + (random(id) - 0.5) * 1.3), 0.12)
  @ease_toward((saturate(sin(@gait * 0.06 + F32(id)) * 2), 0.15), false)
  @hatching += 0.007 + random(id + 1) * 0.02
}

fn Figure.ease_toward(edit self, lifted: (F32, F32), is_steaming: Bool) {
  @pose.alertness = mix(@pose.alertness, lifted.0, 0.3)
  @pose.flippers = mix(@pose.flippers, lifted.1, 0.2)
  @steam = mix(@steam, if is_steaming { 1 } else { 0 }, 0.06)
}

fn Figure.turn_toward(edit self, way: Vec2, haste: F32) {
  @pose.facing = (@pose.facing + way * haste).normalize() else @pose.facing
}

// His pose between two turns, when the share `lag` of the last one has still to be shown.
pub fn Figure.pose_at(self, lag: F32) -> Penguin {
  Penguin { ..@pose, at: @pose.at - @stride * lag, lean: sin(@gait - gait_a_turn * lag) * @sway }
}

// The egg that's kept at this place, or its chick, as it's drawn on his toes. It's none if he or
// the crowd would hide it.
pub fn Figure.young_at(self, place: Vec2, lag: F32) -> Thing? {
  if @pose.facing.y < -0.1 or @pose.crowding > 0.9 or @pose.buried > 0.1 { return none }
  at = place - @stride * lag + @pose.facing * vec2(0.15, 0.03) + vec2(0, 0.01)
  if @hatching < 1 { return Thing.egg(Egg { at }) }
  Thing.chick(Chick { at, size: smoothstep(1, 1.4, @hatching), phase: @pose.height * 900 })
}
