import shading { direction, vec2 }
import ../rules/colony { longest_stride }
import ./winter { Winter }

const length: F32 = 8

// A drag comes as a piece for each move of the pointer.
fn drawn(from: Vec2, way: Vec2, pieces: Size) -> Floe {
  var birdless = Colony([], 0)
  for k in 0..pieces {
    (near, far) = (F32(k) / F32(pieces) * length, F32(k + 1) / F32(pieces) * length)
    raise(edit birdless, [from + way * near, from + way * far])
  }

  birdless.floe
}

// Searches all that a bird could reach from one side, by steps of any length on a 2 cm grid,
// without going round an end.
fn can_be_crossed(ice: Floe, from: Vec2, way: Vec2) -> Bool {
  start = meters.to_spot(from + way * (length / 2) - way.perpendicular()) else panic("off the floe")
  var seen = Set.of([start]), frontier: List<Spot> = [start]
  while frontier.pop() is some(here) {
    for across in -longest_stride..=longest_stride by 20 {
      for down in -longest_stride..=longest_stride by 20 {
        spot = Spot.on_floe(here.x + across, here.y + down) else continue
        if seen.has(spot) { continue }
        seen.add(spot)
        offset = meters.of(spot) - from
        side = offset.dot(way.perpendicular())
        if not (0.5 < offset.dot(way) < length - 0.5) or side < -1.1 or not ice.has_room(spot, -1) {
          continue
        }

        if side > 0.95 { return true }
        frontier.push(spot)
      }
    }
  }

  false
}

test "a ridge has no gap that a bird could get through, however it's drawn" (
  east: u8,
  south: u8,
  angle: u8,
  moves: u8,
) {
  set_time_limit(5m)
  (from, way) = (vec2(F32(east), F32(south)) * 0.613 + 20, direction(F32(angle) / 40))
  expect not can_be_crossed(drawn(from, way, Int(moves) * 2 + 1), from, way)
}

test "the search does find a gap that's a bird's width" {
  var ice = Floe()
  for x in 20_000..28_000 by 360 {
    if x != 23_600 { expect ice.add(Spot { x, y: 20_000 }) }
  }

  expect can_be_crossed(ice, vec2(20, 20), vec2(1, 0))
}

test "a ridge that's drawn by a shaky hand has no gap either" {
  var season = Winter(1, 1), at = vec2(20, 20)
  for k in 1..=60 {
    to = vec2(20, 20)
      + vec2(F32(k) * 8 / 60, if k == 60 { 0 } else { (random(2_448_400 + k) - 0.5) / 2 })
    season.raise_ridge([at, to])
    at = to
  }

  expect not can_be_crossed(season.colony.floe, vec2(20, 20), vec2(1, 0))
}

// Whether a chain of these bodies runs from the first place past all the others. Two that are under
// 70 cm apart shut off 17 cm of the way between them, and no bird steps more than 10.
pub fn is_one_wall(bodies: [Spot], places: [Vec2]) -> Bool {
  var rest = bodies.map(meters.of), wall = List<Vec2>(), done = 0
  first = rest.find_where(body => (body - places[0]).length() < 0.41) else return false
  wall.push(rest.swap_remove(first))
  while done < wall.size {
    link = copy wall[done]
    wall.extend(rest.filter(body => (body - link).length() < 0.7))
    rest.retain(body => (body - link).length() >= 0.7)
    done += 1
  }

  places.all(place => wall.any(body => (body - place).length() < 0.41))
}

// A slit is rare, so each case is a thousand drags.
test "a ridge is one wall, however it wanders and whatever ice it crosses" (seed: u16) {
  set_time_limit(5m)
  var birdless = Colony([], 0)
  for drag in 0..1000 {
    luck = (Int(seed) * 1000 + drag) * 50
    birdless.level_ice()
    for k in 0..drag % 4 {
      (middle, way) = (vec2(21 + F32(k), 20), direction(random(luck + k) * 7))
      raise(edit birdless, [middle - way, middle + way])
    }

    var passed: List<Vec2> = [vec2(20, 20)]
    for k in 0..30 {
      passed.push(
        passed[k] + direction((random(luck + 10 + k) - 0.5) * 4) * (random(luck + 9) * 0.5)
      )
      raise(edit birdless, passed[k..])
    }

    expect is_one_wall(birdless.ice(), passed)
  }
}
