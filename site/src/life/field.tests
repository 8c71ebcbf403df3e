test "an amount is found where it was put, and the slope leads to it" {
  var field = Field()
  field.add(vec2(30.25, 70), 4)
  expect field.at(vec2(30, 70)) == 3 and field.at(vec2(31, 70)) == 1
  expect field.at(vec2(70, 30)) == 0
  field.blur()
  expect field.slope_at(vec2(30, 68.5)).y > 0 and field.slope_at(vec2(32, 70)).x < 0
  expect (field.values.sum(value => value) - 4).abs() < 0.001
}

test "any place can be read, even off the floe" (x: F32, y: F32) { _ = Field().at(vec2(x, y)) }
