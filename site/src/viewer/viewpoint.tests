const subject = vec2(100, 100)

test "a pan takes the ground along, and a zoom keeps it under the pointer" {
  var eye = Viewpoint(subject, 1.6)
  eye.pan(vec2(0.5, 0.6), vec2(0.75, 0.6))
  eye.follow(subject, 5)
  pointer = eye.camera.to_window(eye.camera.project(subject))
  expect (pointer.x - 0.75).abs() < 0.001
  eye.zoom(2, pointer)
  eye.follow(subject, 5)
  expect (eye.camera.to_window(eye.camera.project(subject)) - pointer).length() < 0.001
  expect (eye.camera.span - 13.5).abs() < 0.001
}

test "the camera can't be lost" {
  var eye = Viewpoint(subject, 1.6)
  eye.zoom(0, vec2(0.5, 0.5))
  eye.pan(vec2(0, 0), vec2(50, -50))
  eye.follow(subject, 5)
  expect (eye.camera.focus - vec2(0, 200)).length() < 0.01 and eye.camera.span < 121
}

test "in a quick pinch, the ground stays under a finger that's held still" {
  var eye = Viewpoint(subject, 1.6)
  still = vec2(0.2, 0.6)
  ground = eye.camera.ground_at(eye.camera.from_window(still))
  for k in 1..6 {
    eye.pan(still + vec2(0.05 * F32(k), 0), still + vec2(0.05 * F32(k + 1), 0))
    eye.zoom(F32(k + 1) / F32(k), still + vec2(0.05 * F32(k + 1), 0))
    eye.follow(subject, 0.06)
  }

  eye.follow(subject, 5)
  expect (eye.camera.to_window(eye.camera.project(ground)) - still).length() < 0.001
}

// This is anywhere in the window below the far distance.
fn point(x: u8, y: u8) -> Vec2 { vec2(F32(x) / 255, 0.3 + F32(y) / 255 * 0.7) }

test "the ground that a gesture takes hold of ends up under it, however it moves and zooms" (
  start: (u8, u8),
  moves: [(u8, u8, u8, u8); 4],
) {
  var eye = Viewpoint(subject, 1.6), at = point(start.0, start.1)
  ground = eye.camera.ground_at(eye.camera.from_window(at))
  for (x, y, scale, milliseconds) in moves {
    eye.pan(at, point(x, y))
    at = point(x, y)
    eye.zoom(0.9 + F32(scale) / 128, at)
    eye.follow(subject, F32(milliseconds) / 1000)
  }

  eye.follow(subject, 5)
  expect (eye.camera.to_window(eye.camera.project(ground)) - at).length() < 0.001
}
