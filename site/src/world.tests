fn World.run_for(edit self, seconds: Size) {
  for _ in 0..seconds * 4 { @pass(0.25, 1) }
}

test "a drag blows the way that it points, and harder if it's longer" {
  var world = World(1, count: 50)
  world.grant(:blow(vec2(0.5, 0.8), vec2(0.5, 0.2)))
  world.run_for(2)
  expect world.winter.weather.wind.downwind().y < -0.99
    and world.winter.weather.wind.strength > 0.99
  world.grant(:blow(vec2(0.5, 0.5), vec2(0.45, 0.5)))
  world.run_for(2)
  expect world.winter.weather.wind.downwind().x < -0.99 and world.winter.weather.wind.strength < 0.2
}

test "the pace sets how many turns are played, but a long gap isn't made up" {
  var world = World(1, count: 50)
  world.pass(1, 0)
  expect world.winter.turn == 0
  world.pass(0.055, 4)
  expect world.winter.turn == 4
  world.pass(3600, 1)
  expect world.winter.turn == 9
}

test "birds are drawn from north to south, so that near ones hide far ones" {
  penguins = World(1, count: 50).scene().penguins
  expect penguins.size == 50 and every k in 1..50 { penguins[k - 1].at.y <= penguins[k].at.y }
}
