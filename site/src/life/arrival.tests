test "every father finds a place, near the middle" {
  crowd = gather(2400, meters.floe_middle, 1)
  expect crowd.birds.size == 2400
  expect crowd.floe.spots.all(spot => (meters.of(spot) - meters.floe_middle).length() < 14)
}

test "the smallest and the largest colonies are complete, and nobody arrives spent" {
  count = each(1, 2, 3, 6000)
  crowd = gather(count, meters.floe_middle, each(1, 2))
  expect crowd.birds.size == count and crowd.birds.all(father => father.fat >= 14_000_000)
}
