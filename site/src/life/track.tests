import ../rules/bird { Bird, Senses }

test "a bird stains the patch where he stands, up to a limit, and treads the one where he walks" {
  (here, there) = (Spot { x: 1100, y: 600 }, Spot { x: 9000, y: 100 })
  var pair = Colony([(here, Bird(9000, 50_000)), (there, Bird(9000, 0))], 2)
  pair.live_a_turn(1, Senses { exposure: 0, place: :in_the_open })
  var track = Track { patches: List.filled(across * across, u32(0)) }
  for turn in 0..300 { track.follow(pair, turn) }
  expect track.patches[2 * across + 4] == 30 and track.patches[36] == 255 << 8
  for turn in 0..9000 { track.follow(pair, turn) }
  expect track.patches[2 * across + 4] == 255 and track.patches.count(patch => patch > 0) == 2
}
