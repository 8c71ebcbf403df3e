import shading { vec2 }

test "a bird gives way along the push that he feels, and in step with his wave" {
  expect give_way(Company { pull: vec2(1, 1) }, Vec2.zero()) == Vec2.zero()
  expect give_way(Company { pull: vec2(1, 1) }, vec2(0.3, 0)) == vec2(0.3, 0)
  expect give_way(Company { push: vec2(0, -5), pull: vec2(1, 1) }, Vec2.zero()) == vec2(0, -0.6)
}
