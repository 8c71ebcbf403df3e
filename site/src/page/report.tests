import math { pi }

test "the wind is named for where it comes from" {
  var report = Report.of(Winter(10, 1))
  report.wind = Wind { angle: 0.1, strength: 1 }
  expect report.wind_origin() == "from the west" and report.wind_force() == "Blizzard, 120 km/h"
  report.wind = Wind { angle: -pi / 2 - 3 * tau, strength: 0.25 }
  expect report.wind_origin() == "from the south" and report.wind_force() == "Breeze, 30 km/h"
}

test "every bird is counted once, and the huddle does better than the loner" {
  var season = Winter(300, 1)
  for _ in 0..500 { season.play_turn() }
  report = Report.of(season)
  expect report.day == 4 and report.walking > 0
  expect report.standing + report.walking + report.overheated + report.spent == 300
  expect season.loner.body.fat + 500_000 < report.mean_fat < 17_000_000
}

test "a loner in a blizzard burns 3,488 mg a turn, and his last day is kept" {
  var report = Report.of(Winter(10, 1))
  for _ in 0..1000 { report.loner.endure(Wind { angle: 0, strength: 1 }, 1) }
  expect report.loners_fate() == "13.5 kg"
  for day in 1000..6000 { report.loner.endure(Wind { angle: 0, strength: 1 }, day) }
  expect report.loners_fate() == "gone on day 4873"
}
