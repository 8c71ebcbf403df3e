import math { pi }
import shading { direction }
import ../rules/bird { Bird }
import ./calendar { turns_a_second }
import ./weather { Point, Wind }

fn Winter.play_in(edit self, wind: Wind, seconds: Size) {
  for _ in 0..seconds * turns_a_second {
    @weather.hold(wind)
    @play_turn()
  }
}

// A winter whose colony has been set out by hand.
pub fn winter_of(crowd: Colony, first_day: Day = 1) -> Winter {
  Winter { ..Winter(crowd.birds.size, 1, first_day: first_day), colony: crowd }
}

fn Winter.place_of(self, id: Size) -> Vec2 { meters.of(@colony.floe.spots[id]) }

// How far downwind of the huddle's middle a bird is.
fn Winter.leeway_of(self, id: Size) -> F32 {
  (@place_of(id) - @shelter.middle).dot(@weather.wind.downwind())
}

test "the huddle wanders downwind in one piece" {
  wind = Wind { angle: each(F32(0), 2, 4.5), strength: 0.6 }
  var winter = Winter(500, 1)
  winter.play_in(wind, 60)
  travel = winter.shelter.middle - starting_place
  expect travel.length() > 4 and travel.normalize_or_zero().dot(wind.downwind()) > 0.9
  expect every id in 0..500 { (winter.place_of(id) - winter.shelter.middle).length() < 9 }
}

test "the huddle stains the snow that it moves onto, and walkers tread it" {
  var winter = Winter(500, 1)
  clean = winter.track.patches.map(patch => patch == 0)
  winter.play_in(Wind { angle: 0, strength: 0.6 }, 60)
  var stained = 0, trodden = 0
  for index, patch in winter.track.patches {
    if not clean[index] { continue }
    if (patch & 255) > 0 { stained += 1 }
    if (patch >> 8) > 0 { trodden += 1 }
  }

  expect stained > 300 and trodden > 300
}

test "birds peel off the windward side, and settle on the sheltered one" {
  var winter = Winter(500, 2), set_out = List<F32>(), settled = List<F32>()
  for _ in 0..30 * turns_a_second {
    before = winter.colony.birds.map(father => father.doing == :walking_around)
    winter.play_turn()
    for id, father in winter.colony.birds {
      if father.doing == :walking_around and not before[id] { set_out.push(winter.leeway_of(id)) }
      if father.doing != :walking_around and before[id] { settled.push(winter.leeway_of(id)) }
    }
  }

  expect set_out.count(leeway => leeway < -2) > 60
  expect settled.count(leeway => leeway > 2) > 3 * settled.count(leeway => leeway < -2)
}

test "in a calm, overheated birds work their way outward" {
  var winter = Winter(500, 1), outward: F32 = 0
  for _ in 0..60 * turns_a_second {
    before = winter.colony.floe.spots.map(meters.of)
    winter.weather.hold(Wind { angle: 0, strength: 0 })
    winter.play_turn()
    for id, father in winter.colony.birds {
      if father.doing != :getting_out { continue }
      outward -= (winter.place_of(id) - before[id]).dot(winter.shelter.toward_middle(before[id]))
    }
  }

  expect outward > 30
}

test "a gale costs more fat than a breeze" {
  var breeze = Winter(300, 1), gale = Winter(300, 1)
  start = breeze.colony.birds.sum(father => father.fat)
  breeze.play_in(Wind { angle: 0, strength: 0.2 }, 20)
  gale.play_in(Wind { angle: 0, strength: 1 }, 20)
  lost_in_gale = start - gale.colony.birds.sum(father => father.fat)
  expect lost_in_gale * 2 > 3 * (start - breeze.colony.birds.sum(father => father.fat))
}

// The costs are written out here, and a step's length is the true one.
test "in each turn, every bird of a full colony takes one step at most, and pays for it" {
  set_time_limit(3m)
  (fathers, day) = each((2400, 1), (2400, 40), (6000, 20))
  var winter = Winter(fathers, 1, first_day: day), has_moved = List.filled(fathers, false)
  for _ in 0..60 {
    (spots, birds) = (copy winter.colony.floe.spots, copy winter.colony.birds)
    winter.play_turn()
    for id, spot in winter.colony.floe.spots {
      (across, down) = (spot.x - spots[id].x, spot.y - spots[id].y)
      expect across.abs() <= 120 and down.abs() <= 120
      length = F64(across * across + down * down).sqrt()
      paid = birds[id].fat - winter.colony.birds[id].fat - 500 - 3 * winter.memories[id].exposure
      expect length * 0.97 - 1.0 < F64(paid) / 4.0 <= length * 1.07
      if length > 0.0 { has_moved[id] = true }
    }
  }

  expect has_moved.chunks(100).all(hundred => hundred.count(it_did => it_did) > 50)
}

test "a wave crosses the huddle at a steady pace, as one tiny step for each bird" {
  var winter = Winter(500, 1)
  winter.play_turn()
  origin = winter.memories.find_where(memory => memory.wave.number == 1) else panic("no wave began")
  expect winter.colony.birds[origin].is_cold()
  before = winter.colony.floe.spots.map(meters.of)
  for _ in 1..turns_between_waves { winter.play_turn() }

  var reached = 0, carried: F32 = 0
  for id, memory in winter.memories {
    distance = (before[id] - before[origin]).length()
    if memory.wave.number == 0 or not winter.colony.birds[id].doing.is_standing() { continue }
    expect distance * 3 - 2 < F32(memory.wave.turn) < distance * 7 + 8
    reached += 1
    carried += (winter.place_of(id) - before[id]).dot(memory.wave.way)
  }

  expect reached > 400 and 0.04 < carried / F32(reached) < 0.12
}

test "the usual colony stays huddled, with waves from cold birds crossing it, and hatches every egg" {
  set_time_limit(10m)
  var winter = Winter(2400, 1), reached = List<Int>()
  while winter.turn < turn_before(55) {
    was_cold = winter.colony.birds.map(father => father.warmth < 40_000)
    winter.play_turn()
    for id, memory in winter.memories {
      if memory.wave.turn != winter.turn { continue }
      if memory.wave.number > reached.size {
        expect was_cold[id] and winter.turn == 56 * reached.size + 1
        reached.push(0)
      }

      reached[memory.wave.number - 1] += 1
    }

    if winter.turn % 160 == 0 {
      expect winter.colony.birds.count(father => father.doing.is_standing()) > 1800
      expect every id in 0..2400 { (winter.place_of(id) - winter.shelter.middle).length() < 20 }
    }
  }

  // The last two are still on their way.
  expect reached.size == 155 and reached[..153].all(birds => birds > 1800)
  expect winter.eggs_that_hatch() == 2400

  // Any change to an ordinary winter's weather or birds would show in this.
  expect winter.fat() == 17_550_366_642
}

fn Winter.living(self) -> Int { @colony.birds.count(father => father.fat > 0) }

fn Winter.is_half_standing(self) -> Bool {
  2 * @colony.birds.count(father => father.doing.is_standing()) >= @living()
}

// `walks` counts the birds who set out on the windward side and settled in the lee. `waves` has how
// many birds each wave reached, of those that began in the week.
data Week { walks: Int = 0, waves: Map<Int, Int> = Map(), was_half_standing: Bool = true }

fn Winter.play_week(edit self) -> Week {
  var week = Week {}, from_windward = Set<Int>()
  earlier_waves = copy @waves_begun
  for _ in 0..7 * 160 {
    was_walking = @colony.birds.map(father => father.doing == :walking_around)
    @play_turn()
    for id, father in @colony.birds {
      if father.doing == :walking_around {
        if not was_walking[id] and @leeway_of(id) < 0 { from_windward.add(id) }
      } else if from_windward.has(id) {
        from_windward.swap_remove(id)
        if father.doing.is_standing() and @leeway_of(id) > 0 { week.walks += 1 }
      }

      latest = @memories[id].wave
      if latest.turn == @turn and latest.number > earlier_waves {
        week.waves.get_or_insert(latest.number, 0) += 1
      }
    }

    if @turn % 160 == 0 and not @is_half_standing() { week.was_half_standing = false }
  }

  week
}

// The last of the days is day 55.
fn Winter.expect_half_to_stand_until_the_thaw(edit self) {
  while @turn < turn_before(56) {
    @play_turn()
    if @turn % 160 == 0 { expect @is_half_standing() }
  }
}

fn Winter.eggs_that_hatch(edit self) -> Int {
  while not @is_over() { @play_turn() }
  @living()
}

test "300 fathers keep a huddle all winter, with walkers going round it and waves crossing it" {
  set_time_limit(10m)
  var winter = Winter(300, each(1, 2, 3)), has_had_a_wide_wave = false
  for number in 1..=7 {
    living = winter.living()
    week = winter.play_week()
    expect week.was_half_standing
    expect week.walks > 0 and week.waves.any((_, birds) => birds > 10)
    if number > 3 and week.waves.any((_, birds) => 3 * birds >= living) {
      has_had_a_wide_wave = true
    }
  }

  expect has_had_a_wide_wave
  winter.expect_half_to_stand_until_the_thaw()
  expect winter.eggs_that_hatch() >= 180
}

test "600 fathers keep a huddle through the third winter" {
  set_time_limit(10m)
  var winter = Winter(600, 3)
  winter.expect_half_to_stand_until_the_thaw()
  expect winter.eggs_that_hatch() >= 510
}

test "even in a blizzard, a colony of 300 or more keeps a huddle that waves cross" {
  set_time_limit(10m)
  (fathers, seed, angle) = each((300, 4, F32(0)), (350, 5, 1), (500, 6, 5), (1000, 7, 0.5))
  var winter = Winter(fathers, seed)
  for _ in 0..60 {
    winter.play_in(Wind { angle, strength: 1 }, 1)
    expect winter.is_half_standing()
  }

  expect 3 * winter.memories.count(memory => memory.wave.turn > winter.turn - 160) >= fathers
}

test "no wave begins in a huddle where nobody's cold" {
  var winter = Winter(200, 1, first_day: each(1, 30))
  winter.colony = Colony(winter.colony.floe.spots.map(spot => (spot, Bird(1_000_000, 85_000))), 200)
  winter.play_in(Wind { angle: 0, strength: 0.3 }, 4)
  expect not winter.colony.birds.any(father => father.is_cold())
  expect winter.memories.all(memory => memory.wave.number == 0)
}

fn Winter.fat(self) -> Int { @colony.birds.sum(father => father.fat) }

test "a ridge upwind saves fat, and lets the huddle rest" {
  var open = Winter(300, 1), walled = Winter(300, 1)
  walled.raise_ridge([starting_place + vec2(-6, -9), starting_place + vec2(-6, 9)])
  open.play_in(Wind { angle: 0, strength: 0.9 }, 30)
  walled.play_in(Wind { angle: 0, strength: 0.9 }, 30)
  expect walled.fat() > open.fat() + 300 * 200_000
  expect walled.shelter.middle.x < open.shelter.middle.x - 2
}

test "a huddle flows round a ridge that's in its way, and never through it" {
  var winter = Winter(300, 1)
  wall = starting_place + vec2(6, 0)
  winter.raise_ridge([wall + vec2(0, -5), wall + vec2(0, 5)])
  for _ in 0..70 {
    before = winter.colony.floe.spots.map(meters.of)
    winter.play_in(Wind { angle: 0, strength: 0.9 }, 1)
    expect every id in 0..300 {
      (before[id].x < wall.x) == (winter.place_of(id).x < wall.x)
        or (before[id].y - wall.y).abs() > 4
    }
  }

  expect winter.shelter.middle.x > wall.x + 1
}

test "there's a limit to the ice, and leveling gives it back" {
  var winter = Winter(10, 1)
  for row in 0..12 {
    winter.raise_ridge([vec2(-50, F32(row) * 3), vec2(1e9, F32(row) * 3)])
  }

  expect winter.colony.ice().size == 4000
  winter.level_ice()
  winter.raise_ridge([vec2(10, 3), vec2(20, 3)])
  expect winter.colony.ice().size > 25
}

test "a blizzard neither tears the huddle apart nor flattens it against the shore" {
  set_time_limit(5m)
  var winter = Winter(500, 1)
  winter.play_in(Wind { angle: 3.14, strength: 1 }, 240)
  expect winter.shelter.middle.x < 20
  expect winter.colony.floe.spots.count(
    spot => (meters.of(spot) - winter.shelter.middle).length() < 9
  ) > 480
}

test "the usual colony goes along the shore in a blizzard that blows due west all winter" {
  set_time_limit(10m)
  var winter = Winter(2400, 1)
  start = copy winter.shelter.middle
  winter.play_in(Wind { angle: pi, strength: 1 }, 48 * 8)
  expect (winter.shelter.middle.y - start.y).abs() >= 15
  winter.play_in(Wind { angle: pi, strength: 1 }, 16 * 8)
  expect winter.is_over() and winter.living() >= 2400 - 24
}

// `slant` is how many degrees off square the wind is, and `wobble` is how far to each side of that
// it goes as the viewer renews it.
test "a huddle goes along any shore, the way that the wind slants, however little that is" {
  set_time_limit(10m)
  square = F32(each(0..4)) * pi / 2
  (slant, wobble) = each((F32(0), F32(0)), (0.2, 0), (-0.2, 0), (10, 0), (-10, 0), (0, 4))
  var winter = winter_of(arrival.gather(300, meters.floe_middle + direction(square) * 80, 1))
  var drift = List<F32>()
  for drag in 0..24 {
    degrees = slant + (if drag % 2 == 0 { wobble } else { -wobble })
    winter.play_in(Wind { angle: square + degrees * pi / 180, strength: 1 }, 5)
    drift.push((winter.shelter.middle - meters.floe_middle).dot(direction(square + pi / 2)))
  }

  // It has been at the shore for the last minute.
  travel = drift[23] - drift[11]
  expect meters.beyond_edge(winter.shelter.middle) > -12
  expect travel.abs() > 10 and travel * slant >= 0
}

test "the huddle loosens in the thaw, and nobody moves or burns fat once the winter is over" {
  var winter = Winter(300, 1, first_day: 56)
  while not winter.is_over() { winter.play_turn() }
  expect winter.memories.sum(memory => memory.cover) < 300 * 0.2
  expect winter.shelter.mass.at(winter.shelter.middle) > 0.1
  (spots, birds) = (copy winter.colony.floe.spots, copy winter.colony.birds)
  winter.play_in(Wind { angle: 0, strength: 1 }, 5)
  expect winter.colony.floe.spots == spots and winter.colony.birds == birds
}

fn Winter.walking(self) -> Int {
  @colony.birds.count(father => father.doing == :walking_around)
}

test "the viewer's blizzard chills the colony and the lone bird in the thaw" {
  set_time_limit(5m)
  var blizzard = Winter(2400, 1, first_day: 59), calm = copy blizzard
  blizzard.play_in(Wind { angle: 0, strength: 1 }, 4 * 8)
  calm.play_in(Wind { angle: 0, strength: 0 }, 4 * 8)
  expect blizzard.walking() > 100
  expect blizzard.fat() < calm.fat() and blizzard.loner.body.fat < calm.loner.body.fat
}

test "nobody's exposed in the thaw, in the weather's own wind or in the viewer's calm" {
  set_time_limit(5m)
  is_held = each(false, true)
  var winter = Winter(2400, 1, first_day: 59)
  while winter.turn < turn_before(63) {
    if is_held { winter.weather.hold(Wind { angle: 0, strength: 0 }) }
    winter.play_turn()
  }

  expect winter.memories.all(memory => memory.exposure == 0) and winter.walking() == 0
}

// The figures are written out here. A bird who's alone in the open bears 660 for the strongest
// wind, and 336 less his coat for the cold. Half of the cases are in the last twelve days.
test "on any day the viewer's wind counts in full while it lasts, and all else thaws" (
  any_day: Day,
  is_late: Bool,
  strength: u8,
  has_let_go: Bool,
) {
  set_time_limit(5m)
  day = if is_late { 64 - any_day % 12 } else { any_day }
  var winter = Winter(1, 1, first_day: day)
  winter.weather.hold(Wind { angle: 0, strength: F32(strength) / 255 })
  for _ in 0..(if has_let_go { 61 } else { 59 }) * turns_a_second {
    winter.weather.pass(turn_seconds, starting_place)
  }

  // This leaves out the little lee that he makes himself.
  winter.shelter = Shelter(Colony([], 0), vec2(1, 0))
  loners_fat = copy winter.loner.body.fat
  winter.play_turn()
  left = 1 - thaw_at(winter.turn)
  wind = winter.weather.wind.strength * 660 * (if has_let_go { left } else { 1 })
  cold = 336 - 72 * winter.memories[0].nature.coat
  expect (F32(winter.memories[0].exposure) - (wind + cold * left)).abs() < 2
  expect (F32(loners_fat - winter.loner.body.fat - 500) / 3 - (wind + 336 * left)).abs() < 2
}

test "a bird who isn't cold or hot stays put, though the shelter's just behind him" {
  var winter = Winter(1, 1)
  snug = Bird(1_000_000, 60_000)
  winter.colony = Colony([(Spot { x: 55_000, y: 100_000 }, snug)], 1)
  winter.raise_ridge([starting_place + vec2(2, -1), starting_place + vec2(2, 1)])
  while not winter.colony.birds[0].is_cold() {
    expect winter.place_of(0) == starting_place
    winter.play_turn()
  }

  winter.play_in(Wind { angle: 0, strength: 0.8 }, 3)
  expect winter.place_of(0) != starting_place
}

// Nine warm birds stand too close together, and a colony of others stands well away from them.
fn knot_beside(huddle: Vec2, day: Day) -> Winter {
  knot = List.filled_by(
    9,
    k => (Spot { x: 100_000 + k % 3 * 365, y: 100_000 + k / 3 * 375 }, Bird(1_000_000, 70_000)),
  )
  others = arrival.gather(200, huddle, 1)
  arrivals = knot + List.filled_by(200, id => (others.floe.spots[id], others.birds[id]))
  winter_of(Colony(arrivals, 209), first_day: day)
}

test "warm birds make room for each other in just the same way, wherever the huddle is" {
  day = each(1, 2, 30, 60)
  var eastern = knot_beside(vec2(108, 100), day), western = knot_beside(vec2(92, 97), day)
  start = copy eastern.colony.floe.spots
  for _ in 0..2 {
    eastern.play_in(Wind { angle: 0, strength: 0.2 }, 1)
    western.play_in(Wind { angle: 1, strength: 0.3 }, 1)
    expect eastern.colony.floe.spots[..9] == western.colony.floe.spots[..9]
  }

  expect every id in 0..9 { not eastern.colony.birds[id].is_cold() }
  expect eastern.colony.floe.spots[0].x < start[0].x - 10
    and eastern.colony.floe.spots[8].x > start[8].x + 10
}

// ## Storm winters

test "in a storm winter each father begins where he would have, with exactly 3 kg less" {
  (fathers, seed, day) = each((2400, 1, 1), (2400, 2, 1), (600, 3, 45), (1, 4, 10), (6000, 5, 64))
  ordinary = Winter(fathers, seed, first_day: day)
  stormy = Winter(fathers, seed, first_day: day, kind: :stormy)
  expect stormy.colony.floe.spots == ordinary.colony.floe.spots
  expect stormy.colony.birds
    == ordinary.colony.birds.map(father => Bird(father.fat - 3_000_000, father.warmth))
  expect (ordinary.loner.body.fat, stormy.loner.body.fat) == (17_000_000, 14_000_000)
}

fn Winter.play_until(edit self, day: Day, turns_into_it: Int) {
  while @turn < turn_before(day) + turns_into_it { @play_turn() }
}

fn Winter.is_in_a_blizzard(self, origin: Point) -> Bool {
  @weather.wind.strength > 0.999
    and @weather.wind.downwind().dot(direction(F32(Int(origin)) * pi / 4)) > 0.9999
}

test "each storm blows at full strength from the middle of its first day, and then dies down" {
  seed = each(1, 2)
  var winter = Winter(1, seed, kind: :stormy)
  for (day, origin) in [
    (8, Point.north),
    (18, :southeast),
    (28, :west),
    (38, :northeast),
    (48, :south),
  ] {
    winter.play_until(day, 0)
    expect winter.weather.wind.strength < 0.96
    for turn in 80..=5 * 160 {
      winter.play_until(day, turn)
      expect winter.is_in_a_blizzard(origin.turned(seed - 1))
    }
  }
}

test "a storm sets in within half a day, though the winter begins partway through it" {
  (day, origin) = each((8, Point.north), (12, :north), (20, :southeast), (52, :south))
  var winter = Winter(1, 1, first_day: day, kind: :stormy)
  winter.play_until(day, 80)
  expect winter.is_in_a_blizzard(origin)
}

test "between storms the weather is that of an ordinary winter" {
  var stormy = Winter(1, 1, kind: :stormy), ordinary = Winter(1, 1)
  stormy.play_until(8, 0)
  ordinary.play_until(8, 0)
  expect stormy.weather.wind == ordinary.weather.wind
  stormy.play_until(18, 0)
  ordinary.play_until(18, 0)
  expect (stormy.weather.wind.strength - ordinary.weather.wind.strength).abs() < 0.01
  expect stormy.weather.wind.downwind().dot(ordinary.weather.wind.downwind()) > 0.999
}

test "a storm can be turned but not calmed, a calm outlasts it, and the next storm ends that" {
  calm_from_the_north = Wind { angle: pi / 2, strength: 0 }
  var winter = Winter(2400, 1, first_day: 20, kind: :stormy)
  set_time_limit(5m)
  winter.play_until(20, 150)
  expect winter.is_in_a_blizzard(:southeast)
  winter.play_until(21, 10)
  winter.weather.hold(calm_from_the_north)
  winter.play_until(21, 150)
  expect winter.is_in_a_blizzard(:north)
  winter.play_until(23, 150)
  expect winter.weather.wind.strength < 0.001 and winter.weather.wind.origin() == :north
  winter.play_until(27, 10)
  winter.weather.hold(calm_from_the_north)
  winter.play_until(28, 80)
  expect winter.is_in_a_blizzard(:west) and winter.weather.held is none
}

test "a storm ends a wind that's asked for just before it, but not one just after it has begun" {
  (first_day, turn, origin) = each((7, -1, Point.north), (7, 0, :east), (8, 0, :east))
  var winter = Winter(1, 1, first_day: first_day, kind: :stormy)
  winter.play_until(8, turn)
  winter.weather.hold(Wind { angle: pi, strength: 0.3 })
  winter.play_until(8, 80)
  expect winter.is_in_a_blizzard(origin)
}

test "whatever the viewer asks of it, a storm never weakens" (asks: [(i8, i8, u8); 4]) {
  var winter = Winter(1, 1, first_day: 8, kind: :stormy)
  for (turn, stronger, wait) in asks {
    winter.weather.turn(F32(turn) / 20)
    if stronger != 0 { winter.weather.strengthen(F32(stronger) / 100) }
    for _ in 0..wait / 4 {
      before = copy winter.weather.wind.strength
      winter.play_turn()
      expect before <= winter.weather.wind.strength <= 1
    }
  }
}

test "the mean fat is noted as the winter begins and as each day ends, until the hatching" {
  var winter = Winter(10, 1, first_day: 61)
  var expected: List<Int> = [winter.fat() / 10]
  for day in 61..=64 {
    winter.play_until(day, 160)
    expected.push(winter.fat() / 10)
  }

  winter.play_in(Wind { angle: 0, strength: 1 }, 9)
  expect winter.daily_fat == expected
}
