import ../rules/bird { Bird }
import ../rules/floe { Spot }

type Inland = Int where 1000 <= it <= 190_000

// What a bird feels at (x, y), when others like him stand at these offsets and at `elsewhere`.
fn felt_at(
  x: Inland,
  y: Inland,
  father: Bird,
  offsets: [(Int, Int)],
  elsewhere: [Spot] = [],
) -> Company {
  spots = [Spot { x, y }]
    + offsets.map(((across, down)) => Spot { x: x + across, y: y + down })
    + elsewhere
  colony = Colony(spots.map(spot => (spot, father)), spots.size)
  var nearby = List<Int>()
  colony.floe.find_near(Spot { x, y }, edit nearby)
  Company(colony, 0, nearby.sorted())
}

const snug = Bird(1_000_000, 50_000)

test "a bird is pushed straight away from one who crowds him, and not by one who's merely near" {
  expect felt_at(5000, 5000, snug, []) == Company {}
  crowded = felt_at(5000, 5000, snug, [(0, 360)])
  expect crowded.push.x == 0 and -0.16 < crowded.push.y < -0.14 and crowded.pull == vec2(0, 1)
  expect felt_at(5000, 5000, snug, [(400, 0)]).push == Vec2.zero()
  expect felt_at(5000, 5000, snug, [(360, 0), (-360, 0)]).touching == 2
}

test "what a bird feels doesn't depend on where he is, his fat, or anyone who isn't his neighbor" (
  x: Inland,
  y: Inland,
  father: Bird,
  first: i8,
  second: i8,
  elsewhere: List<Spot>,
) {
  offsets = [(360, Int(first) / 4), (Int(second) / 4, -360), (-300, 210)]
  far = elsewhere.filter(spot => (spot.x - x).abs() >= 680 or (spot.y - y).abs() >= 680)
  living = Bird(max(father.fat, 1), father.warmth)
  expect felt_at(x, y, living, offsets, elsewhere: far) == felt_at(5000, 5000, snug, offsets)
}
