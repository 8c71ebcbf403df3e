// What a bird feels of the bodies around him.
import shading { Vec2, saturate, smoothstep, vec2 }
import ../rules/bird { Doing }
import ../rules/colony { Colony }

// `cover` is how much of him is wrapped in other birds, from 0.0 to 1.0, and `touching` counts
// those that stand close by. `jostling` counts those who press on him, even if they're walking.
// `pull` points to them. `push` points away from whoever is crowding him, and grows with how hard
// they do.
pub data Company {
  cover: F32 = 0,
  touching: Int = 0,
  jostling: Int = 0,
  pull: Vec2 = Vec2.zero(),
  push: Vec2 = Vec2.zero(),
}

// `nearby` has the numbers of the bodies around bird `id`, and may include his own.
pub fn Company.new(colony: Colony, id: Size, nearby: [Int]) -> Company {
  var company = Company {}
  (here, doing) = (colony.floe.spots[id], colony.birds[id].doing)
  for other in nearby {
    if other == id { continue }
    there = colony.floe.spots[other]
    offset = vec2(F32(there.x - here.x), F32(there.y - here.y)) / 1000
    theirs = if colony.is_ice(other) { Doing.spent } else { colony.birds[other].doing }
    company.meet(offset, elbow_room(doing, theirs) + stoutness(id) + stoutness(other), theirs)
  }

  company.cover = saturate(company.cover)
  company
}

fn Company.meet(edit self, offset: Vec2, room: F32, theirs: Doing) {
  distance = offset.length()
  toward = offset / distance
  @push -= toward * (max(room - distance, 0) * 10)
  if theirs == :spent { return }
  if distance < 0.45 { @jostling += 1 }
  if theirs == :walking_around { return }

  closeness = smoothstep(0.72, 0.46, distance)
  @cover += closeness / 5.5
  @pull += toward * closeness
  if distance < 0.52 { @touching += 1 }
}

// How many meters a bird likes to have between his middle and another's. Everyone makes room for a
// bird who's too hot. The spent are only obstacles, and so is ice.
table elbow_room(mine: Doing, theirs: Doing) -> F32 {
  :walking_around | :walking_around => 0.62
  :walking_around | :spent          => 0.6
  :walking_around | _               => 0.5
  :getting_out    | :getting_out    => 0.7
  _               | :getting_out    => 0.5
  _               | _               => 0.42
}

// Some birds want a little more room than others, which keeps the huddle from setting into rows.
fn stoutness(id: Int) -> F32 { F32(id * 37 % 11 - 5) * 0.005 }
