const nudge = Senses { exposure: 0, place: :tucked_in, is_nudged: true }

fn row_of(count: Size) -> Colony {
  Colony(List.filled_by(count, k => (Spot { x: 400 * k, y: 1000 }, Bird(1_000_000, 50_000))), count)
}

test "a bird who's holding still takes no step" {
  var colony = row_of(1)
  expect not colony.try_step(0, Step { x: 10, y: 0 })
}

test "a step carries the egg and costs fat" {
  var colony = row_of(2)
  colony.live_a_turn(1, nudge)
  expect colony.try_step(1, Step { x: 80, y: -40 })
  expect colony.eggs[1] == Egg { father: 1, at: Spot { x: 480, y: 960 } }
  expect colony.birds[1].fat == 1_000_000 - 500 - 4 * 95
}

test "a step's length is the same whichever way it's turned or mirrored" (step: Step) {
  expect Step { x: -step.y, y: step.x }.length() == step.length()
  expect Step { x: step.y, y: step.x }.length() == step.length()
}

test "a bird can't step into a neighbor, into ice or off the floe" {
  var colony = row_of(2)
  colony.live_a_turn(0, nudge)
  expect colony.raise_ice(Spot { x: 0, y: 1400 })
  expect not colony.try_step(0, Step { x: 41, y: 0 })
  expect not colony.try_step(0, Step { x: 0, y: 41 })
  expect not colony.try_step(0, Step { x: -1, y: 0 })
  colony.level_ice()
  expect colony.try_step(0, Step { x: 0, y: 41 })
}

test "ice doesn't rise under a bird" {
  var colony = row_of(1)
  expect not colony.raise_ice(Spot { x: 100, y: 1100 })
  expect colony.ice().is_empty()
}

const gale = Senses { exposure: 900, place: :in_the_open }

fn Colony.who_walks(self) -> List<Int> {
  List.filled_by(@birds.size, id => id).filter(id => @birds[id].doing == :walking_around)
}

// The first `living` of twelve birds are freezing, and the rest are spent.
fn freezing_row(living: Size) -> Colony {
  Colony(
    List.filled_by(
      12,
      k => (Spot { x: 400 * k, y: 1000 }, Bird(if k < living { 10_000 } else { 0 }, 0)),
    ),
    12,
  )
}

test "freezing birds set out until a third of the living are walking" {
  (living, walking) = each((0, 0), (1, 1), (3, 1), (4, 2), (6, 2), (12, 4))
  var colony = freezing_row(living)
  for id in 0..12 { colony.live_a_turn(id, gale) }
  expect colony.who_walks().size == walking
}

test "a walker goes on while others wait, and one of them sets out once he has settled or starved" {
  var colony = freezing_row(3)
  for id in [0, 1, 2, 0, 1, 2] { colony.live_a_turn(id, gale) }
  expect colony.who_walks() == [0] and colony.birds[1].doing == :shuffling_closer
  if each(true, false) {
    colony.live_a_turn(0, nudge)
  } else {
    while colony.birds[0].fat > 0 { expect colony.try_step(0, Step { x: 0, y: 100 }) }
  }

  for id in [1, 2] { colony.live_a_turn(id, gale) }
  expect colony.who_walks() == [1]
}

test "a bird who arrives on top of another is left out, and so is his egg" {
  arrival = (Spot { x: 5, y: 5 }, Bird(1000, 0))
  colony = Colony([arrival, arrival], 2)
  expect colony.birds.size == 1 and colony.eggs.size == 1
}
