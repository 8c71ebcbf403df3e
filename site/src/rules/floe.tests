fn spot(x: Coordinate, y: Coordinate) -> Spot { Spot { x, y } }

test "bodies may touch, but not overlap" {
  var floe = Floe()
  expect floe.add(spot(1000, 1000))
  expect not floe.add(spot(1359, 1000))
  expect not floe.add(spot(1254, 1254))
  expect floe.add(spot(1360, 1000))
}

test "a body isn't in its own way, and leaves room behind it" {
  var floe = Floe()
  expect floe.add(spot(0, 0)) and floe.move(0, spot(10, 0)) and floe.move(0, spot(400, 0))
  expect floe.add(spot(0, 0))
  expect not floe.move(0, spot(300, 0))
  expect floe.spots == [spot(400, 0), spot(0, 0)]
}

test "the floe has edges" {
  expect Spot.on_floe(-1, 0) is none and Spot.on_floe(0, side) is none
  expect Floe().has_room(spot(side - 1, side - 1), vacant)
}

test "bodies that are taken away leave room" {
  var floe = Floe()
  expect floe.add(spot(0, 0)) and floe.add(spot(500, 0))
  floe.keep_first(1)
  expect floe.add(spot(510, 0)) and not floe.add(spot(10, 0))
}

test "a search finds just the bodies in the neighborhood" (places: List<(u8, u8)>, x: u8, y: u8) {
  var floe = Floe(), found = List<Int>()
  for (across, down) in places { _ = floe.add(spot(Int(across) * 11, Int(down) * 11)) }
  middle = spot(Int(x) * 11, Int(y) * 11)
  floe.find_near(middle, edit found)
  for body, other in floe.spots {
    distance = F64((other.x - middle.x).pow(2) + (other.y - middle.y).pow(2)).sqrt()
    expect found.has(body) == (distance < 680.0)
  }
}
