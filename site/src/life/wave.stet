// Waves of tiny steps. A cold bird takes one, his neighbors take one a moment later to keep their
// distance, and so on across the huddle.
import shading { Vec2 }

// A bird notices a step that's taken within this many meters of him.
pub const reach: F32 = 0.62

const turns_to_react = 2
const turns_to_step = 6
const stepping_speed: F32 = 0.3

// The latest wave that reached a bird, the turn when it did, and the way that he stepped. Waves are
// numbered as they begin.
pub data Wave { number: Int = 0, turn: Int = -100, way: Vec2 = Vec2.zero() }

pub fn Wave.is_stepping(self, now: Int) -> Bool { now - @turn < turns_to_step }

pub fn Wave.velocity(self, now: Int) -> Vec2 {
  if @is_stepping(now) { @way * stepping_speed } else { Vec2.zero() }
}

// A bird only joins a wave that's newer than his last, so none can go round in circles.
pub fn Wave.spreads_to(self, neighbor: Wave, now: Int) -> Bool {
  @number > neighbor.number and now - @turn >= turns_to_react and @is_stepping(now)
}

// The neighbor steps much the same way, but a little toward the bird that he follows.
pub fn Wave.passed_on(self, toward_neighbor: Vec2, now: Int) -> Wave {
  Wave { number: @number, turn: now, way: (@way - toward_neighbor * 0.035).normalize_or_zero() }
}
