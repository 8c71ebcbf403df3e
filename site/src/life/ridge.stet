// Where the blocks of a ridge go.
import shading { Vec2, random }
import ../rules/floe { Spot }
import ./meters { floe_middle, floe_side }

const tries_a_meter = 24
const thickness: F32 = 1.1

// Far more spots than there's room for, so that those which fit make a wall with no gaps. The
// middle line comes first, since that's the one which has to be whole.
pub fn spots_along(path: [Vec2]) -> List<Spot> {
  var spine = List<Vec2>(), rubble = List<Vec2>()
  for k in 1..path.size {
    aside = (path[k] - path[k - 1]).normalize_or_zero().perpendicular()
    for place in places_between(path[k - 1], path[k]) {
      luck = random(((place.x * 31 + place.y) * 1000).to_int_clamped())
      spine.push(place)
      rubble.push(place + aside * ((luck - 0.5) * thickness))
    }
  }

  (spine + rubble).filter_map(meters.to_spot)
}

// This leaves out any part of the line that's far out to sea.
fn places_between(from: Vec2, to: Vec2) -> List<Vec2> {
  way = (to - from).normalize_or_zero()
  abreast = (floe_middle - from).dot(way)
  (start, end) = (max(abreast - floe_side, 0), min(abreast + floe_side, (to - from).length()))
  count = (max(end - start, 0) * tries_a_meter).to_int_clamped() + 1
  List.filled_by(count, k => from + way * (start + F32(k) / tries_a_meter))
}
