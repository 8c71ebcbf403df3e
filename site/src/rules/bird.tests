// The exposure is one that keeps his warmth as it is.
fn after_a_turn(warmth: Warmth, place: Place, is_nudged: Bool = false) -> Doing {
  var bird = Bird(1_000_000, warmth)
  bird.live_a_turn(Senses { exposure: (130_000 - warmth) / 600, place, is_nudged })
  bird.doing
}

test "a cold bird shuffles into a gap, holds still without one, and walks when he's freezing" {
  expect after_a_turn(39_999, :near_a_gap) == :shuffling_closer
  expect after_a_turn(39_999, :tucked_in) == :holding
  expect after_a_turn(20_000, :in_the_open) == :shuffling_closer
  expect after_a_turn(19_999, :in_the_open) == :walking_around
}

test "a snug bird only moves for a neighbor" (place: Place) {
  expect after_a_turn(40_000, place) == :holding
  expect after_a_turn(40_000, place, is_nudged: true) == :giving_way
}

test "a walk goes on until the bird has arrived" {
  var bird = Bird(1_000_000, 0)
  bird.live_a_turn(Senses { exposure: 900, place: :in_the_open })
  bird.live_a_turn(Senses { exposure: 400, place: :on_the_way })
  expect bird.doing == :walking_around
  bird.live_a_turn(Senses { exposure: 200, place: :tucked_in })
  expect bird.doing == :holding
}

test "a bird who's wrapped in others overheats, and keeps trying to get out until he has cooled" {
  var bird = Bird(10_000_000, 50_000)
  for _ in 0..1000 { bird.live_a_turn(Senses { exposure: 0, place: :tucked_in }) }
  expect bird.doing == :getting_out
  while bird.doing == :getting_out {
    bird.live_a_turn(Senses { exposure: 600, place: :in_the_open })
  }

  expect 54_000 < bird.warmth < 55_000
}

test "wind and walking both cost fat" {
  var bird = Bird(10_000, 50_000)
  bird.live_a_turn(Senses { exposure: 0, place: :tucked_in })
  expect bird.fat == 9500
  bird.live_a_turn(Senses { exposure: 1000, place: :tucked_in })
  expect bird.fat == 6000
  bird.pay_for_moving(100)
  expect bird.fat == 5600
}

test "a bird whose fat runs out is spent" (senses: Senses) {
  var bird = Bird(resting_cost, 50_000)
  bird.live_a_turn(senses)
  expect bird.fat == 0 and bird.doing == :spent
}
