type Percent = u8 where it <= 100

fn share(percent: Percent) -> F32 { F32(percent) / 100 }

test "company never adds to a bird's exposure, and wind never lessens it" (
  a: Percent,
  b: Percent,
  other: Percent,
  coat: Percent,
) {
  (less, more) = (share(min(a, b)), share(max(a, b)))
  expect exposure(more, share(other), share(coat)) <= exposure(less, share(other), share(coat))
  expect exposure(share(other), less, share(coat)) <= exposure(share(other), more, share(coat))
}

test exposure {
  0, 1, 0 => 996
  0, 0, 0 => 336
  1, 1, 0 => 416
  1, 0, 0 => 76
  1, 0, 1 => 4
}

test "before the thaw it doesn't matter whose wind it is, and after it only the viewer's is felt" (
  cover: Percent,
  gust: Percent,
  coat: Percent,
  bites: Bool,
) {
  in_winter = exposure(share(cover), share(gust), share(coat))
  from_wind = in_winter - exposure(share(cover), 0, share(coat))
  expect thawed_exposure(share(cover), share(gust), share(coat), 0, bites) == in_winter
  in_spring = thawed_exposure(share(cover), share(gust), share(coat), 1, bites)
  expect if bites { (in_spring - from_wind).abs() <= 1 } else { in_spring == 0 }
}
