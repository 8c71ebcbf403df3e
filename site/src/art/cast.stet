// The figures of all the birds and the blocks of ice, which follow a winter and never affect it.
import shading { Vec2, vec2 }
import ../life/calendar { thaw_at }
import ../life/meters
import ../life/winter { Winter }
import ./camera { Camera }
import ./figure { Figure }
import ./heat { Puff }
import ./ice { Block }
import ./scene { Thing }

pub type Cast { pub readonly figures: List<Figure>, pub readonly blocks: List<Block> = [] }

pub fn Cast.new(winter: Winter) -> Cast {
  Cast { figures: List.filled_by(winter.colony.birds.size, id => Figure(winter, id)) }
}

// Call this after each turn.
pub fn Cast.follow_birds(edit self, winter: Winter) {
  for id, edit figure in @figures { figure.follow(winter, id) }
}

// Call this after ice is raised or leveled.
pub fn Cast.follow_ice(edit self, winter: Winter) {
  spots = winter.colony.ice()
  @blocks.truncate(spots.size)
  for number in @blocks.size..spots.size { @blocks.push(Block(meters.of(spots[number]), number)) }
}

pub fn Cast.raise_blocks(edit self, seconds: F32) {
  for edit block in @blocks { block.rise(seconds) }
}

// `lag` is the share of the last turn that has still to be shown.
pub fn Cast.things(self, winter: Winter, lag: F32) -> List<Thing> {
  var things = @blocks.map(block => Thing.block(block))
  for figure in @figures { things.push(:father(figure.pose_at(lag))) }
  for kept in winter.colony.eggs {
    if @figures[kept.father].young_at(meters.of(kept.at), lag) is some(young) { things.push(young) }
  }

  things
}

pub fn Cast.steam(self, winter: Winter, lag: F32, time: F32) -> List<Puff> {
  var puffs = List<Puff>()
  drift = winter.weather.wind.downwind() * (winter.weather.wind.strength * 4)
  chill = 1 - thaw_at(winter.turn)
  for id, figure in @figures {
    if figure.steam * chill > 0.03 {
      heat.add_steam(edit puffs, id, figure.pose_at(lag).at, figure.steam * chill, time, drift)
    }
  }

  puffs
}

// The bird whose shoulders are nearest to a point of the window, if any is within a finger's width.
pub fn Cast.bird_at(self, uv: Vec2, lens: Camera) -> Size? {
  var nearest: Size? = none, least = 0.025 + 0.5 / lens.span
  for id, figure in @figures {
    shoulders = lens.project(figure.pose.at) - vec2(0, 0.65 * lens.scale_at(figure.pose.at))
    distance = (shoulders - lens.from_window(uv)).length()
    if distance < least { (nearest, least) = (id, distance) }
  }

  nearest
}
