// Where the blocks of a ridge go.
import shading { Vec2, random }
import ../rules/floe { Spot }
import ./meters

const longest: F32 = 120
const tries_a_meter = 24
const thickness: F32 = 1.1

// Far more spots than there's room for, so that those which fit make a wall with no gaps. The
// middle line comes first, since that's the one which has to be whole.
pub fn spots_along(from: Vec2, to: Vec2) -> List<Spot> {
  (way, length) = ((to - from).normalize_or_zero(), min((to - from).length(), longest))
  count = (length * tries_a_meter).to_int_clamped(0, 10_000) + 1
  spine = List.filled_by(count, k => from + way * (F32(k) / tries_a_meter))
  rubble = spine.map(place => {
    luck = random(((place.x * 31 + place.y) * 1000).to_int_clamped())
    place + way.perpendicular() * ((luck - 0.5) * thickness)
  })

  (spine + rubble).filter_map(meters.to_spot)
}
