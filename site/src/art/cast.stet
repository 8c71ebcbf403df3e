// The figures of all the birds and the blocks of ice, which follow a winter and never affect it.
import shading { Vec2, vec2 }
import ../life/calendar { thaw_at }
import ../life/meters
import ../life/winter { Winter }
import ./camera { Camera }
import ./figure { Figure }
import ./heat { Puff }
import ./ice { Block }
import ./scene { Thing }

// This is a share of the window's height.
const finger_width: F32 = 0.025

pub type Cast { pub readonly figures: List<Figure>, pub readonly blocks: List<Block> = [] }

pub fn Cast.new(winter: Winter) -> Cast {
  Cast { figures: List.filled_by(winter.colony.birds.size, id => Figure(winter, id)) }
}

// Call this after each turn.
pub fn Cast.follow_birds(edit self, winter: Winter) {
  for id, edit figure in @figures { figure.follow(winter, id) }
}

// Call this after every change to the ice. It only compares counts, which works because a change
// either adds blocks at the end or takes them all away. It would miss one that swapped blocks, as
// leveling and then raising would if it weren't called in between.
pub fn Cast.follow_ice(edit self, winter: Winter) {
  spots = winter.colony.ice()
  @blocks.truncate(spots.size)
  for number in @blocks.size..spots.size { @blocks.push(Block(meters.of(spots[number]), number)) }
}

pub fn Cast.animate_blocks(edit self, seconds: F32) {
  for edit block in @blocks { block.rise(seconds) }
}

// `lag` is the share of the last turn that has still to be shown.
pub fn Cast.things(self, winter: Winter, lag: F32) -> List<Thing> {
  var things = @blocks.map(block => Thing.block(block))
  for figure in @figures { things.push(:father(figure.pose_at(lag))) }
  for kept in winter.colony.eggs {
    if @figures[kept.father].young_at(meters.of(kept.at), lag) is some(young) { things.push(young) }
  }

  things
}

pub fn Cast.steam(self, winter: Winter, lag: F32, time: F32) -> List<Puff> {
  var puffs = List<Puff>()
  drift = winter.weather.wind.downwind() * (winter.weather.wind.strength * 4)
  chill = 1 - thaw_at(winter.turn)
  for id, figure in @figures {
    if figure.steam * chill > 0.03 {
      heat.add_steam(edit puffs, id, figure.pose_at(lag).at, figure.steam * chill, time, drift)
    }
  }

  puffs
}

// Whether a ridge could hide his feet, or his neighbors'.
pub fn Cast.is_behind_ice(self, id: Size) -> Bool {
  at = @figures[id].pose.at
  @blocks.any(block => (block.at.x - at.x).abs() < 2 and 0 < block.at.y - at.y < 5)
}

// The bird who shows at a point of the window, or else the nearest within a finger's width.
pub fn Cast.bird_at(self, uv: Vec2, lens: Camera, lag: F32) -> Size? {
  var nearest: Size? = none, least = finger_width, front: F32 = 0
  for id, figure in @figures {
    pose = figure.pose_at(lag)
    scale = lens.scale_at(pose.at)
    on_card = (lens.from_window(uv) - lens.project(pose.at)) * vec2(1, -1) / scale
    distance = pose.distance_to(on_card) * scale
    if distance < least or (distance == least and pose.at.y >= front) {
      (nearest, least, front) = (id, distance, pose.at.y)
    }
  }

  nearest
}
