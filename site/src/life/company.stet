// What a bird feels of the bodies around him.
import shading { Vec2, saturate, vec2 }
import ../rules/bird { Doing }
import ../rules/colony { Colony }

// `cover` is how much of him is wrapped in other birds, from 0.0 to 1.0, and `touching` counts
// those that stand close by. `jostling` counts those who press on him, even if they're walking.
// `pull` points to them. `push` points away from whoever is crowding him, and grows with how hard
// they do.
pub data Company {
  cover: F32 = 0,
  touching: Int = 0,
  jostling: Int = 0,
  pull: Vec2 = Vec2.zero(),
  push: Vec2 = Vec2.zero(),
}

// `nearby` has the numbers of the bodies around bird `id`, and may include his own. This is the
// page's hottest loop, so it adds up plain numbers and builds no vectors.
pub fn Company.new(colony: Colony, id: Size, nearby: [Int]) -> Company {
  (here, mine) = (colony.floe.spots[id], colony.birds[id].doing)
  var cover = 0.0, touching = 0, jostling = 0
  var pull_x = 0.0, pull_y = 0.0, push_x = 0.0, push_y = 0.0
  for other in nearby {
    if other == id { continue }

    // A block's number only says when it rose, so it has no stoutness.
    (theirs, their_stoutness) = if colony.is_ice(other) {
      (Doing.spent, 0.0)
    } else {
      (colony.birds[other].doing, stoutness(other))
    }

    x = F64(colony.floe.spots[other].x - here.x) / 1000.0
    y = F64(colony.floe.spots[other].y - here.y) / 1000.0
    distance = (x * x + y * y).sqrt()
    crowding = elbow_room(mine, theirs) + stoutness(id) + their_stoutness - distance
    if crowding > 0.0 {
      push_x -= x * crowding * 10.0 / distance
      push_y -= y * crowding * 10.0 / distance
    }

    if distance < 0.45 { jostling += 1 }
    if theirs == :walking_around { continue }
    if distance < 0.52 { touching += 1 }
    closeness =
      ((0.68 - distance) / 0.19).clamp(0.0, 1.0) * (if theirs == :spent { 0.6 } else { 1.0 })
    cover += closeness / 5.5
    pull_x += x * closeness / distance
    pull_y += y * closeness / distance
  }

  Company {
    cover: saturate(F32(cover)),
    touching,
    jostling,
    pull: vec2(F32(pull_x), F32(pull_y)),
    push: vec2(F32(push_x), F32(push_y)),
  }
}

// How many meters a bird likes to have between his middle and another's. Everyone makes room for a
// bird who's too hot. Ice counts as a bird who's spent.
table elbow_room(mine: Doing, theirs: Doing) -> F64 {
  :walking_around | :walking_around => 0.62
  :walking_around | :spent          => 0.6
  :walking_around | _               => 0.5
  :getting_out    | :getting_out    => 0.62
  _               | :getting_out    => 0.5
  _               | _               => 0.42
}

// Some birds want a little more room than others, which keeps the huddle from setting into rows.
fn stoutness(id: Int) -> F64 { F64(id % 11 - 5) * 0.005 }
