const nudge = Senses { exposure: 0, place: :tucked_in, is_nudged: true }

fn row_of(count: Size) -> Colony {
  Colony(List.filled_by(count, k => (Spot { x: 400 * k, y: 1000 }, Bird(1_000_000, 50_000))), count)
}

test "a bird who's holding still takes no step" {
  var colony = row_of(1)
  expect not colony.try_step(0, Step { x: 10, y: 0 })
}

test "a step carries the egg and costs fat" {
  var colony = row_of(2)
  colony.live_a_turn(1, nudge)
  expect colony.try_step(1, Step { x: 80, y: -40 })
  expect colony.eggs[1] == Egg { father: 1, at: Spot { x: 480, y: 960 } }
  expect colony.birds[1].fat == 1_000_000 - 500 - 4 * 95
}

test "a step's length is the same whichever way it's turned or mirrored" (step: Step) {
  expect Step { x: -step.y, y: step.x }.length() == step.length()
  expect Step { x: step.y, y: step.x }.length() == step.length()
}

test "a bird can't step into a neighbor, into ice or off the floe" {
  var colony = row_of(2)
  colony.live_a_turn(0, nudge)
  expect colony.raise_ice(Spot { x: 0, y: 1400 })
  expect not colony.try_step(0, Step { x: 41, y: 0 })
  expect not colony.try_step(0, Step { x: 0, y: 41 })
  expect not colony.try_step(0, Step { x: -1, y: 0 })
  colony.level_ice()
  expect colony.try_step(0, Step { x: 0, y: 41 })
}

test "ice doesn't rise under a bird" {
  var colony = row_of(1)
  expect not colony.raise_ice(Spot { x: 100, y: 1100 })
  expect colony.ice().is_empty()
}

test "a bird who arrives on top of another is left out, and so is his egg" {
  arrival = (Spot { x: 5, y: 5 }, Bird(1000, 0))
  colony = Colony([arrival, arrival], 2)
  expect colony.birds.size == 1 and colony.eggs.size == 1
}
