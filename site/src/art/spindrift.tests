test "snow flies downwind, and slows and fades in a lee" {
  from_the_north = Wind { angle: pi / 2, strength: 1 }
  var open = Snow { seed: 0, age: 0.5, at: vec2(50, 50) }, sheltered = copy open
  open.fly(1, from_the_north, 0, 0)
  sheltered.fly(1, from_the_north, 0, 0.9)
  expect (open.at - vec2(50, 64.5)).length() < 0.01 and open.strength > 0.99
  expect 50 < sheltered.at.y < 55 and sheltered.strength < 0.02
}
