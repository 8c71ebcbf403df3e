// The wind. It wanders through lulls and blizzards by itself, unless a storm is blowing or the
// viewer has hold of it.
import math { pi, tau }
import shading { Vec2, direction, modulo, noise, saturate, smoothstep, vec2 }
import ./calendar { turn_seconds }
import ./meters { floe_middle }

// The viewer's wind lasts this many seconds before the weather takes over again.
const held_seconds: F32 = 60

// How fast the wind becomes what the viewer, a storm or the weather itself would have it be.
const viewers_haste: F32 = 5
const storms_haste: F32 = 2
const own_haste: F32 = 0.12

// `angle` is the way that the wind blows, clockwise from east, and `strength` runs from 0.0 to 1.0.
pub data Wind { angle: F32, strength: F32 }

pub fn Wind.downwind(self) -> Vec2 { direction(@angle) }

// The points that a wind comes from, as its angle goes round from blowing east.
pub type Point = west | northwest | north | northeast | east | southeast | south | southwest

pub fn Wind.origin(self) -> Point {
  Point.west.turned((@angle / tau * 8).round().to_int_clamped())
}

pub fn Point.turned(self, clockwise: Int) -> Point {
  Point.all[(Int(self) + clockwise.floor_mod(8)) % 8]
}

// The wind of a storm that comes from this point.
pub fn Point.blizzard(self) -> Wind { Wind { angle: F32(Int(self)) * tau / 8, strength: 1 } }

// The wind that the viewer has asked for. `strength` is none if he has only turned it, which leaves
// that to the weather.
pub data Hold { angle: F32, strength: F32?, seconds_left: F32 = held_seconds }

// `storm` is where the storm that's blowing came from, however the viewer has turned it. `held` is
// none unless the wind is his right now.
pub type Weather {
  pub readonly wind: Wind = Wind { angle: 0.15, strength: 0.6 },
  pub readonly storm: Point? = none,
  pub readonly held: Hold? = none,
  time: F32 = 0,
  luck: F32,
}

pub fn Weather.new(seed: Int) -> Weather { Weather { luck: F32(seed.floor_mod(1000)) * 3.7 } }

// A wind whose strength is the viewer's bites even in the thaw.
pub fn Weather.bites(self) -> Bool { @held?.strength is not none }

// The viewer asks for both a direction and a strength.
pub fn Weather.hold(edit self, wind: Wind) {
  @held = Hold { angle: wind.angle, strength: saturate(wind.strength) }
}

// He asks only for a direction, which is this much clockwise of the last.
pub fn Weather.turn(edit self, clockwise: F32) {
  // Turning the wind does nothing to its strength, but renew the minute of one that was asked for.
  claim blow_alike(self, renewed(old self))

  @held = Hold { angle: (@held?.angle else @wind.angle) + clockwise, strength: @held?.strength }
}

// He asks for a strength, which is this much more than the last, or less if it's negative.
pub fn Weather.strengthen(edit self, amount: F32) {
  // From then on the strength is his, and the direction stays as it was.
  spec angle = old @held?.angle else old @wind.angle
  claim @bites() and @held is some(hold) and identical(hold.angle, angle)

  @hold(Wind {
    angle: @held?.angle else @wind.angle,
    strength: (@held?.strength else @wind.strength) + amount,
  })
}

// A storm ends the viewer's wind as it begins.
pub fn Weather.set_storm(edit self, origin: Point?) {
  claim @storm == origin
  claim if origin is not none and old @storm is none { @held is none }

  if origin is not none and @storm is none { @held = none }
  @storm = origin
}

pub fn Weather.pass(edit self, seconds: F32, huddle: Vec2, thaw: F32 = 0) {
  // Whatever the viewer has asked for, a storm never weakens.
  claim if @storm is not none and 0 <= seconds <= 1 and 0 <= old @wind.strength <= 1 {
    @wind.strength >= old @wind.strength
  }

  @time += seconds
  if edit @held is some(hold) {
    hold.seconds_left -= seconds
    if hold.seconds_left <= 0 { @held = none }
  }

  (angle, turning_haste) = @angle_goal(huddle)
  (strength, haste) = @strength_goal(thaw)
  @wind.angle += turn_between(@wind.angle, angle) * turning_haste * seconds
  @wind.strength += (strength - @wind.strength) * haste * seconds
}

// The angle that the wind is turning to, and how fast.
fn Weather.angle_goal(self, huddle: Vec2) -> (F32, F32) {
  claim if @held is some(hold) { identical(result.0, hold.angle) }

  if @held is some(hold) { return (hold.angle, viewers_haste) }
  if @storm is some(origin) { return (origin.blizzard().angle, storms_haste) }

  // The wind is mostly from the west, but it turns inland before it drives the huddle to the shore.
  roaming = (noise(vec2(@time / 70, @luck)) - 0.5) * 3
  inland = (floe_middle - huddle).normalize_or_zero()
  heading = direction(roaming).mix(inland, smoothstep(55, 85, (floe_middle - huddle).length()))
  (heading.y.atan2(heading.x), own_haste)
}

// The same for its strength. The viewer's has to wait until a storm is over.
fn Weather.strength_goal(self, thaw: F32) -> (F32, F32) {
  claim if @storm is not none { result.0 == 1 }
  claim if @storm is none and @held?.strength is some(asked) { identical(result.0, asked) }

  if @held?.strength is some(asked) {
    return (if @storm is none { asked } else { 1 }, viewers_haste)
  }

  if @storm is not none { return (1, storms_haste) }
  gusting = smoothstep(0.1, 0.9, noise(vec2(@luck, @time / 40)))
  ((0.42 + gusting * 0.53) * (1 - thaw * 0.8), own_haste)
}

// The shorter way round from one angle to another.
fn turn_between(from: F32, to: F32) -> F32 { modulo(to - from + pi, tau) - pi }

// Whether two weathers are the same in all that bears on how hard they blow and whether they bite.
spec fn blow_alike(a: Weather, b: Weather) -> Bool {
  identical((a.wind.strength, a.storm, a.time, a.luck), (b.wind.strength, b.storm, b.time, b.luck))
    and identical(a.held?.strength, b.held?.strength)
    and (a.held?.strength is none or identical(a.held?.seconds_left, b.held?.seconds_left))
}

// The same weather, with the viewer's minute begun afresh.
spec fn renewed(weather: Weather) -> Weather {
  hold = weather.held else return weather
  Weather { ..weather, held: Hold { ..hold, seconds_left: 60 } }
}

// So a wind that has been turned goes on blowing exactly as hard, wherever that takes the huddle.
pub proof fn go_on_alike(a: Weather, b: Weather, huddles: (Vec2, Vec2), thaw: F32, storm: Point?) {
  require blow_alike(a, b)
  claim blow_alike(a_turn_later(a, huddles.0, thaw, storm), a_turn_later(b, huddles.1, thaw, storm))
}

// This is only for claims, which can't call a method that edits.
fn a_turn_later(weather: Weather, huddle: Vec2, thaw: F32, storm: Point?) -> Weather {
  var later = copy weather
  later.pass(turn_seconds, huddle, thaw: thaw)
  later.set_storm(storm)
  later
}
