import math { pi, tau }
import ../life/winter { winter_of }
import ../rules/bird { Senses }
import ../rules/colony { Colony }
import ../rules/floe { Spot }

test "the wind is named for where it comes from" {
  var report = Report.of(Winter(10, 1))
  report.wind = Wind { angle: 0.1, strength: 1 }
  expect report.wind_origin() == "from the west" and report.wind_force() == "Blizzard, 120 km/h"
  report.wind = Wind { angle: -pi / 2 - 3 * tau, strength: 0.25 }
  expect report.wind_origin() == "from the south" and report.wind_force() == "Breeze, 30 km/h"
}

test "every bird is counted once, and the huddle does better than the loner" {
  var season = Winter(300, 1)
  for _ in 0..500 { season.play_turn() }
  report = Report.of(season)
  expect report.day == 4 and report.walking > 0
  expect report.standing + report.walking + report.overheated + report.toll.spent == 300
  expect season.loner.body.fat + 500_000 < report.toll.mean_fat < 17_000_000
}

test "a loner in a blizzard burns 3,488 mg a turn, and his last day is kept" {
  var report = Report.of(Winter(10, 1))
  for _ in 0..1000 { report.loner.endure(Wind { angle: 0, strength: 1 }, 1) }
  expect report.loners_fate() == "13.5 kg"
  for day in 1000..6000 { report.loner.endure(Wind { angle: 0, strength: 1 }, day) }
  expect report.loners_fate() == "gone on day 4873"
}

// One is walking, two are too hot, three are spent and four stand. Each of the living has 2 kg.
fn mixed_winter() -> Winter {
  warmths = [0, 99_000, 99_000, 0, 0, 0, 30_000, 50_000, 50_000, 50_000]
  var crowd = Colony(
    List.filled_by(
      10,
      id => (
        Spot { x: 1000 * id, y: 0 },
        Bird(if 3 <= id <= 5 { 0 } else { 2_000_500 }, warmths[id]),
      ),
    ),
    10,
  )
  for id in 0..10 {
    crowd.live_a_turn(id, Senses { exposure: 0, place: :in_the_open, is_nudged: id == 9 })
  }

  winter_of(crowd)
}

test "each figure counts the right birds, and only those with fat hatch their eggs" {
  report = Report.of(mixed_winter())
  expect (report.walking, report.overheated, report.toll.spent, report.standing) == (1, 2, 3, 4)
  expect report.toll.mean_fat == 2_000_000 and report.hatched() == "7 of 10 eggs hatched."
}

test "a portrait is of the bird who's followed, with his own egg" {
  season = mixed_winter()
  id = each(0..10)
  expect Report.of(season, followed: id).portrait
    == Portrait { number: id + 1, egg_number: id + 1, father: season.colony.birds[id] }
}

// The verdict on a winter in which seven birds lived, if this many would have when it was left
// alone.
fn verdict_beside(living: Int?) -> Text {
  var report = Report.of(mixed_winter())
  report.left_alone = living.map(count => Toll { ..report.toll, living: count })
  report.verdict()
}

test verdict_beside {
  none => "You left this winter alone"
  7    => "You saved none and lost none"
  6    => "You saved 1 egg"
  0    => "You saved 7 eggs"
  8    => "You lost 1 egg"
  1207 => "You lost 1,200 eggs"
}
