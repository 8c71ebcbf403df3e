import ../life/winter { Winter }

test "a line has a point for each day, on a scale that covers both winters" {
  var report = Report.of(Winter(1, 1, first_day: 62))
  report.toll.daily_fat = [14_200_000, 13_500_000, 13_000_000]
  report.left_alone = report.toll
  if edit report.left_alone is some(alone) {
    alone.daily_fat = [14_200_000, 12_000_000, 11_250_000]
  }

  scale = Scale.of(report)
  expect scale == Scale { first_day: 62, low: 11, high: 15 }
  expect scale.line(report.toll.daily_fat) == "0,0.80 1,1.50 2,2.00"
}
