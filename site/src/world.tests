fn World.run_for(edit self, seconds: Size) {
  for _ in 0..seconds * 4 { @pass(0.25, 1) }
}

test "a drag blows the way that it points, and harder if it's longer" {
  var world = World(1, count: 50)
  world.grant(:blow(vec2(0.5, 0.8), vec2(0.5, 0.2)))
  world.run_for(2)
  expect world.winter.weather.wind.downwind().y < -0.99
    and world.winter.weather.wind.strength > 0.99
  world.grant(:blow(vec2(0.5, 0.5), vec2(0.45, 0.5)))
  world.run_for(2)
  expect world.winter.weather.wind.downwind().x < -0.99 and world.winter.weather.wind.strength < 0.2
}

test "the pace sets how many turns are played, but a long gap isn't made up" {
  var world = World(1, count: 50)
  world.pass(1, 0)
  expect world.winter.turn == 0
  world.pass(0.055, 4)
  expect world.winter.turn == 4
  world.pass(3600, 1)
  expect world.winter.turn == 9
}

test "birds are drawn from north to south, so that near ones hide far ones" {
  things = World(1, count: 50).scene().things
  expect things.size == 50 and every k in 1..50 { things[k - 1].foot().y <= things[k].foot().y }
}

test "a ridge rises where it's drawn, but not in the sky" {
  var world = World(1, count: 50)
  world.grant(:raise_ridge(vec2(0.1, 0.1), vec2(0.9, 0.1)))
  expect world.blocks.is_empty()
  world.grant(:raise_ridge(vec2(0.2, 0.4), vec2(0.2, 0.8)))
  lens = world.eye.camera
  expect world.blocks.size == world.winter.colony.ice().size > 60
  expect world.blocks.all(block => (lens.to_window(lens.project(block.at)).x - 0.2).abs() < 0.03)
  world.grant(:level_ice)
  expect world.blocks.is_empty() and world.winter.colony.ice().is_empty()
}
