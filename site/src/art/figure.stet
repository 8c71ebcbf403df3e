// How a bird carries himself. This follows what he does, a little behind, and never affects it.
import shading { Vec2, direction, mix, random, saturate, sin, smoothstep, vec2 }
import ../life/meters
import ../life/winter { Winter }
import ../rules/bird { Doing, most_warmth }
import ./egg { Egg }
import ./penguin { Penguin }

// `gait` is the angle that he has reached in his waddle, and `sway` is how far that rocks him.
// `stride` is how far he moved in the last turn, and `steam` runs from 0.0 to 1.0.
pub type Figure {
  pub readonly pose: Penguin,
  stride: Vec2 = Vec2.zero(),
  gait: F32,
  sway: F32 = 0,
  pub readonly steam: F32 = 0,
}

pub fn Figure.new(winter: Winter, id: Size) -> Figure {
  at = meters.of(winter.colony.floe.spots[id])
  pose = Penguin { at, facing: resting_way(winter, id, at), height: 0.88 + random(id) * 0.2 }
  var figure = Figure { pose, gait: F32(id) }
  figure.follow(winter, id)
  figure
}

// A standing bird turns his back on the wind and on the open snow.
fn resting_way(winter: Winter, id: Size, at: Vec2) -> Vec2 {
  whim = direction(F32(id) * 2.4) * 0.5
  (winter.shelter.toward_middle(at) * 0.8 + winter.shelter.downwind + whim).normalize_or_zero()
}

// How far he lifts his head and his flippers.
table bearing(doing: Doing) -> (F32, F32) {
  :walking_around   => (0.75, 0.55)
  :getting_out      => (1, 1)
  :shuffling_closer => (0.1, 0)
  else              => (0, 0)
}

// Call this after each turn.
pub fn Figure.follow(edit self, winter: Winter, id: Size) {
  (father, at) = (winter.colony.birds[id], meters.of(winter.colony.floe.spots[id]))
  (@stride, @pose.at) = (at - @pose.at, at)
  @gait += gait_a_turn
  @sway = mix(@sway, smoothstep(0.003, 0.05, @stride.length()) * 0.13, 0.3)

  if father.doing is :walking_around | :getting_out {
    @turn_toward(@stride.normalize_or_zero(), 0.25)
  } else if father.doing != :spent {
    @turn_toward(resting_way(winter, id, at), 0.04)
  }

  // Heads come up as a wave passes, which shows it as a ripple of gold.
  is_in_wave = father.doing == :giving_way and winter.memories[id].wave.is_stepping(winter.turn)
  (alertness, flippers) = if is_in_wave { (F32(1), F32(0)) } else { bearing(father.doing) }
  @pose.alertness = mix(@pose.alertness, alertness, 0.3)
  @pose.flippers = mix(@pose.flippers, flippers, 0.2)
  @pose.warmth = F32(father.warmth) / most_warmth
  @pose.crowding = mix(@pose.crowding, winter.memories[id].cover, 0.5)
  @steam = mix(@steam, if father.doing == :getting_out { 1 } else { 0 }, 0.06)

  // Snow sticks to a bird who stands in the wind, and is shaken off as he walks.
  blast = saturate(F32(winter.memories[id].exposure - 130) / 160)
  @pose.frost = mix(@pose.frost, if father.doing == :walking_around { 0 } else { blast }, 0.025)
}

const gait_a_turn: F32 = 0.7

fn Figure.turn_toward(edit self, way: Vec2, haste: F32) {
  @pose.facing = (@pose.facing + way * haste).normalize() else @pose.facing
}

// His pose between two turns, when the share `lag` of the last one has still to be shown.
pub fn Figure.pose_at(self, lag: F32) -> Penguin {
  Penguin { ..@pose, at: @pose.at - @stride * lag, lean: sin(@gait - gait_a_turn * lag) * @sway }
}

// An egg that's kept at this place is drawn on his toes. It's none if he, or the crowd, would hide
// it.
pub fn Figure.egg_at(self, place: Vec2, lag: F32) -> Egg? {
  if @pose.facing.y < -0.1 or @pose.crowding > 0.9 { return none }
  Egg { at: place - @stride * lag + @pose.facing * vec2(0.15, 0.03) + vec2(0, 0.01) }
}
