// The wind. It wanders through lulls and blizzards by itself, unless a storm is blowing or the
// viewer has hold of it.
import math { pi, tau }
import shading { Vec2, direction, modulo, noise, saturate, smoothstep, vec2 }
import ./meters { floe_middle }

// The viewer's wind lasts this many seconds before the weather takes over again.
const held_seconds: F32 = 60

// `angle` is the way that the wind blows, clockwise from east, and `strength` runs from 0.0 to 1.0.
pub data Wind { angle: F32, strength: F32 }

pub fn Wind.downwind(self) -> Vec2 { direction(@angle) }

// The points that a wind comes from, as its angle goes round from blowing east.
pub type Point = west | northwest | north | northeast | east | southeast | south | southwest

pub fn Wind.origin(self) -> Point {
  Point.west.turned((@angle / tau * 8).round().to_int_clamped())
}

pub fn Point.turned(self, clockwise: Int) -> Point {
  Point.all[(Int(self) + clockwise.floor_mod(8)) % 8]
}

// The wind of a storm that comes from this point.
pub fn Point.blizzard(self) -> Wind { Wind { angle: F32(Int(self)) * tau / 8, strength: 1 } }

// `storm` is where the storm that's blowing came from, however the viewer has turned it.
pub type Weather {
  pub readonly wind: Wind = Wind { angle: 0.15, strength: 0.6 },
  pub readonly storm: Point? = none,
  wanted: Wind = Wind { angle: 0, strength: 0 },
  held_for: F32 = 0,
  time: F32 = 0,
  luck: F32,
}

pub fn Weather.new(seed: Int) -> Weather { Weather { luck: F32(seed.floor_mod(1000)) * 3.7 } }

pub fn Weather.is_held(self) -> Bool { @held_for > 0 }

pub fn Weather.hold(edit self, wind: Wind) {
  @wanted = Wind { angle: wind.angle, strength: saturate(wind.strength) }
  @held_for = held_seconds
}

pub fn Weather.adjust(edit self, turn: F32, stronger: F32) {
  latest = if @is_held() { @wanted } else { @wind }
  @hold(Wind { angle: latest.angle + turn, strength: latest.strength + stronger })
}

// A storm ends the viewer's wind as it begins.
pub fn Weather.set_storm(edit self, origin: Point?) {
  claim @storm == origin
  claim if origin is not none and old @storm is none { not @is_held() }

  if origin is not none and @storm is none { @held_for = 0 }
  @storm = origin
}

pub fn Weather.pass(edit self, seconds: F32, huddle: Vec2, thaw: F32 = 0) {
  // Whatever the viewer has asked for, a storm never weakens.
  claim if @storm is not none and 0 <= seconds <= 1 and 0 <= old @wind.strength <= 1 {
    @wind.strength >= old @wind.strength
  }

  @time += seconds
  @held_for = max(@held_for - seconds, 0)
  (goal, haste) = @goal(huddle, thaw)
  @wind.angle += turn_between(@wind.angle, goal.angle) * haste * seconds
  @wind.strength += (goal.strength - @wind.strength) * haste * seconds
}

// The wind that this one is turning into, and how fast. The viewer can turn a storm, but his own
// strength has to wait until it's over.
fn Weather.goal(self, huddle: Vec2, thaw: F32) -> (Wind, F32) {
  claim if @storm is not none { result.0.strength == 1 }
  claim if @storm is none and @is_held() { identical(result.0, @wanted) }

  if @is_held() {
    return (if @storm is none { @wanted } else { Wind { ..@wanted, strength: 1 } }, 5)
  }

  if @storm is some(origin) { (origin.blizzard(), 2) } else { (@own_wind(huddle, thaw), 0.12) }
}

// The wind is mostly from the west, but it turns inland before it drives the huddle to the shore.
fn Weather.own_wind(self, huddle: Vec2, thaw: F32) -> Wind {
  roaming = (noise(vec2(@time / 70, @luck)) - 0.5) * 3
  inland = (floe_middle - huddle).normalize_or_zero()
  heading = direction(roaming).mix(inland, smoothstep(55, 85, (floe_middle - huddle).length()))
  Wind {
    angle: heading.y.atan2(heading.x),
    strength: (0.42 + smoothstep(0.1, 0.9, noise(vec2(@luck, @time / 40))) * 0.53)
      * (1 - thaw * 0.8),
  }
}

// The shorter way round from one angle to another.
fn turn_between(from: F32, to: F32) -> F32 { modulo(to - from + pi, tau) - pi }
