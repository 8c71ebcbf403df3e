// Where the blocks of a ridge go.
import shading { Vec2, random }
import ../rules/floe { Floe, Spot, body_width }
import ./meters { floe_middle, floe_side }

const tries_a_meter = 24
const thickness: F32 = 1.1

// A bird might step between two blocks whose middles are this many meters apart.
const least_slit: F32 = 0.699

// This is the room that a block needs, with a little over for rounding to millimeters.
const clearance = F32(body_width + 2) / 1000

// Far more spots than there's room for, so that those which fit make a wall with no gaps. The
// middle line comes first, since that's the one which has to be whole.
pub fn spots_along(path: [Vec2]) -> List<Spot> {
  var spine = List<Vec2>(), rubble = List<Vec2>()
  for k in 1..path.size {
    aside = (path[k] - path[k - 1]).normalize_or_zero().perpendicular()
    for place in places_between(path[k - 1], path[k]) {
      luck = random(((place.x * 31 + place.y) * 1000).to_int_clamped())
      spine.push(place)
      rubble.push(place + aside * ((luck - 0.5) * thickness))
    }
  }

  (spine + rubble).filter_map(meters.to_spot)
}

// Where a path bends or meets other ice, two blocks can stand too close for any of its spots to fit
// between them, and still leave a slit. These spots touch both, and any block that's in their way
// closes the slit itself. The floe's bodies are ice from `first_block` on.
pub fn plugs_along(path: [Vec2], ground: Floe, first_block: Size) -> List<Spot> {
  var plugs = List<Vec2>(), nearby = List<Int>()
  for k in 1..path.size {
    for place in places_between(path[k - 1], path[k]) {
      spot = meters.to_spot(place) else continue
      ground.find_near(spot, edit nearby)
      blocks = nearby
        .filter(body => body >= first_block)
        .map(body => meters.of(ground.spots[body]))
        .filter(block => (block - place).length() < clearance + 1 / F32(tries_a_meter))
      for one in blocks {
        for other in blocks {
          if (other - one).length() >= least_slit { plugs.push(plug_between(one, other)) }
        }
      }
    }
  }

  plugs.filter_map(meters.to_spot)
}

// As near to halfway as there's room for, on one side of the line from one block to the other.
fn plug_between(one: Vec2, other: Vec2) -> Vec2 {
  half = (other - one) / 2
  aside = max(clearance * clearance - half.length_squared(), 0).sqrt()
  one + half + half.normalize_or_zero().perpendicular() * aside
}

// This leaves out any part of the line that's far out to sea.
fn places_between(from: Vec2, to: Vec2) -> List<Vec2> {
  way = (to - from).normalize_or_zero()
  abreast = (floe_middle - from).dot(way)
  (start, end) = (max(abreast - floe_side, 0), min(abreast + floe_side, (to - from).length()))
  count = (max(end - start, 0) * tries_a_meter).to_int_clamped() + 1
  List.filled_by(count, k => from + way * (start + F32(k) / tries_a_meter))
}
