// Where things on the floe appear in the picture. The picture is 1.0 high, y runs down, and its
// origin is the point that the camera looks at. Like a stage's floor, the ground is flat in front
// and curves away to a painted horizon behind.
import shading { Camera2d, Quad, Vec2, mix, vec2 }

// A meter to the south is only this far down the picture, as if it were seen from above at a slant.
pub const tilt: F32 = 0.62
pub const horizon: F32 = -0.41
const top: F32 = -0.6
pub const focus_in_window = vec2(0.5, -top)

// Things look this much smaller for each picture's height that they stand behind the focus.
const perspective: F32 = 0.5

// `span` is how many meters of height the picture would show at `focus`, and `aspect` is its width
// over its height.
pub data Camera { focus: Vec2, span: F32, aspect: F32 }

pub fn Camera.frame(self) -> Camera2d {
  Camera2d { top_left: vec2(-@aspect / 2, top), size: vec2(@aspect, 1) }
}

// The place in the picture for a point in the window, which runs from (0, 0) to (1, 1).
pub fn Camera.from_window(self, uv: Vec2) -> Vec2 { @frame().top_left + uv * @frame().size }

pub fn Camera.to_window(self, point: Vec2) -> Vec2 { (point - @frame().top_left) / @frame().size }

fn Camera.depth_of(self, place: Vec2) -> F32 { (@focus.y - place.y) * tilt / @span }

// How long a meter looks at a place on the floe.
pub fn Camera.scale_at(self, place: Vec2) -> F32 {
  1 / (@span * (1 + perspective * max(@depth_of(place), -1)))
}

pub fn Camera.project(self, place: Vec2) -> Vec2 {
  depth = @depth_of(place)
  rise = depth / vec2(1, max(depth, 0) / horizon).length()
  vec2((place.x - @focus.x) * @scale_at(place), -rise)
}

// The place on the floe that's drawn at a point of the picture. The sky counts as very far away.
pub fn Camera.ground_at(self, point: Vec2) -> Vec2 {
  share = (point.y / horizon).clamp(0, 0.9999)
  depth = min(-point.y, -horizon) / (1 - share * share).sqrt()
  @focus + vec2(point.x * (1 + perspective * max(depth, -1)), -depth / tilt) * @span
}

// The place under a point of the window, or none for the sky and the haze just below it.
pub fn Camera.ground_under(self, uv: Vec2) -> Vec2? {
  point = @from_window(uv)
  if point.y > horizon + 0.02 { @ground_at(point) } else { none }
}

// The ground under a line across the window. It curves near the horizon, so it has many corners.
pub fn Camera.path_under(self, from: Vec2, to: Vec2) -> List<Vec2> {
  pieces = ((to - from).length() * 400).to_int_clamped() + 1
  points = List.filled_by(pieces + 1, k => from.mix(to, F32(k) / F32(pieces)))
  points.filter_map(uv => @ground_under(uv))
}

// Whether something that stands here, and is up to three meters tall, could be in the picture.
pub fn Camera.can_see(self, place: Vec2) -> Bool {
  (point, margin) = (@project(place), @scale_at(place) * 3)
  point.x.abs() < @aspect / 2 + margin and point.y < top + 1 + margin
}

// An upright card that stands on the floe, for a shader to paint. Its sizes are in meters.
pub data Card { half_width: F32, below: F32, above: F32 }

pub fn Card.quad(self, foot: Vec2, camera: Camera) -> Quad {
  scale = camera.scale_at(foot)
  Quad {
    center: camera.project(foot) - vec2(0, (@above - @below) / 2 * scale),
    across: vec2(@half_width * scale, 0),
    down: vec2(0, (@above + @below) / 2 * scale),
  }
}

// A point of the card in meters from its foot, with y running up.
pub fn Card.point(self, uv: Vec2) -> Vec2 {
  vec2((uv.x * 2 - 1) * @half_width, mix(@above, -@below, uv.y))
}
