test "every father finds a place, near the middle" {
  crowd = gather(2400, meters.floe_middle, 1)
  expect crowd.birds.size == 2400
  expect crowd.floe.spots.all(spot => (meters.of(spot) - meters.floe_middle).length() < 14)
}
