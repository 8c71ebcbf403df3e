fn Weather.run_for(edit self, seconds: u16, huddle: Vec2 = floe_middle) {
  for _ in 0..Int(seconds) * 20 { @pass(0.05, huddle) }
}

test "the wind goes where the viewer swings it, and is its own again after a minute" {
  var weather = Weather(1)
  weather.hold(Wind { angle: -2.5, strength: 7 })
  weather.run_for(2)
  expect weather.wind.downwind().dot(direction(-2.5)) > 0.999 and 0.99 < weather.wind.strength <= 1
  weather.run_for(57)
  expect weather.held is not none
  weather.run_for(2)
  expect weather.held is none
}

test "the wind turns a huddle back from the shore" (seed: Int) {
  var weather = Weather(seed)
  weather.run_for(60, huddle: vec2(190, 100))
  expect weather.wind.downwind().x < -0.9
}

test "a wind that's only turned keeps its direction for a minute, and turns on from there" {
  var weather = Weather(1)
  for _ in 0..2 { weather.turn(1) }
  weather.run_for(59)
  expect (weather.wind.angle - 2.15).abs() < 0.001 and not weather.bites()
  weather.run_for(2)
  expect weather.held is none
}
