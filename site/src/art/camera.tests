const camera = Camera { focus: vec2(100, 80), span: 30, aspect: 1.6 }

test "the ground under a point is the place that's drawn there" (x: i8, y: i8) {
  place = camera.focus + vec2(F32(x), F32(y)) * 0.3
  expect (camera.ground_at(camera.project(place)) - place).length() < 0.02
}

test "north is up, east is right, and nothing on the ground is above the horizon" {
  north_east = camera.project(vec2(110, 70))
  expect north_east.x > 0 and north_east.y < 0
  expect camera.project(vec2(100, -500)).y > horizon
}
