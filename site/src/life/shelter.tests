import math { tau }
import shading { direction, vec2 }

test "a huddle has a lee behind it, whichever way the wind blows" {
  (middle, downwind) = (vec2(80, 120), direction(F32(each(0..12)) * tau / 12))
  shelter = Shelter(arrival.gather(400, middle, 1), downwind)
  expect shelter.lee.at(middle + downwind * 7) > 0.55
  expect shelter.lee.at(middle - downwind * 7) < 0.01
  expect shelter.lee.at(middle + downwind.perpendicular() * 8) < 0.1
  expect shelter.lee.at(middle + downwind * 70) < 0.1
  expect 0.9 < shelter.mass.at(middle) < 1.1 and (shelter.middle - middle).length() < 0.5
}
