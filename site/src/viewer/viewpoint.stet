// The camera, as it follows its subject and is panned and zoomed.
import shading { Vec2, exp, mix, vec2 }
import ../art/camera { Camera, tilt }
import ../life/meters { floe_side }

// These are meters of height in a landscape window.
const usual_span: F32 = 27
const portrait_span: F32 = 10
const closest_span: F32 = 4
const widest_span: F32 = 120

// `offset` is how far the viewer has moved the camera from its subject.
pub type Viewpoint {
  pub readonly camera: Camera,
  span: F32 = usual_span,
  offset: Vec2 = Vec2.zero(),
}

pub fn Viewpoint.new(subject: Vec2, aspect: F32) -> Viewpoint {
  Viewpoint { camera: Camera { focus: subject, span: usual_span * widening(aspect), aspect } }
}

// A tall window zooms out, so that the huddle still fits across it.
fn widening(aspect: F32) -> F32 { max(1, 1.05 / aspect) }

pub fn Viewpoint.resize(edit self, aspect: F32) {
  @camera.span *= widening(aspect) / widening(@camera.aspect)
  @camera.aspect = aspect
}

pub fn Viewpoint.follow(edit self, subject: Vec2, seconds: F32) {
  @offset = (subject + @offset).map(coordinate => coordinate.clamp(0, floe_side)) - subject
  @camera.focus = (subject + @offset).mix(@camera.focus, exp(-seconds * 5))
  @camera.span = mix(@settled_span(), @camera.span, exp(-seconds * 5))
}

// Takes the ground that's under one point of the window to another.
pub fn Viewpoint.pan(edit self, from: Vec2, to: Vec2) {
  shift = @spans_to(to) - @spans_to(from)
  @offset -= shift * @settled_span()
  @camera.focus -= shift * @camera.span
}

// Zooms in on a point of the window, or out if `scale` is under 1.0.
pub fn Viewpoint.zoom(edit self, scale: F32, at: Vec2) {
  before = @settled_span()
  @span = (@span / scale).clamp(closest_span, widest_span)
  @offset += @spans_to(at) * (before - @settled_span())
}

// The span that the camera is easing toward.
fn Viewpoint.settled_span(self) -> F32 { @span * widening(@camera.aspect) }

// The way from the focus to the ground under a point of the window, in spans. The far distance
// counts as flat, or a touch there would fling the camera across the floe.
fn Viewpoint.spans_to(self, uv: Vec2) -> Vec2 {
  point = @camera.from_window(uv)
  near = vec2(point.x, max(point.y, -0.3))
  Camera { ..@camera, focus: Vec2.zero(), span: 1 }.ground_at(near) + (point - near) / tilt
}

pub fn Viewpoint.reset(edit self) { (@span, @offset) = (usual_span, Vec2.zero()) }

pub fn Viewpoint.close_in(edit self) {
  (@span, @offset) = (min(@span, portrait_span / widening(@camera.aspect)), Vec2.zero())
}
