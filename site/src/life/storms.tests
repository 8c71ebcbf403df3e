test "the first storm winter has five storms of five days, each after two days of warning" {
  var expected = List.filled(65, Outlook.clear)
  for (first, origin) in [
    (8, Point.north),
    (18, :southeast),
    (28, :west),
    (38, :northeast),
    (48, :south),
  ] {
    (expected[first - 2], expected[first - 1]) = (:coming(origin, 2), :coming(origin, 1))
    for k in 0..5 { expected[first + k] = :blowing(origin, 5 - k) }
  }

  for day in 1..=64 {
    expect outlook_on(day, of_winter(:stormy, 1)) == expected[day]
  }
}

fn origins_in(seed: Int) -> Text {
  of_winter(:stormy, seed).map(storm => Text(storm.origin.name)).join(" ")
}

test origins_in {
  2 => "northeast south northwest east southwest"
  3 => "east southwest north southeast west"
  8 => "northwest east southwest north southeast"
  9 => "north southeast west northeast south"
}

test "an ordinary winter has no storm and no warning" (seed: Int, day: Day) {
  expect outlook_on(day, of_winter(:ordinary, seed)) == :clear
}
