import ../life/calendar { turn_before }
import ../life/storms { of_winter }

test "a bank gathers through the warning, and gives way to a whiteout that lasts the storm" {
  (storms, start) = (of_winter(:stormy, 1), turn_before(each(8, 18, 28, 38, 48)))
  sizes = [-321, -280, -160, -1, 80].map(turns => bank_at(start + turns, storms)?.size else 0)
  expect 0 == sizes[0] < 0.4 < sizes[1] < sizes[2] < 0.99 < sizes[3] and sizes[4] == 0
  expect [0, 80, 800, 880].map(turns => whiteout_at(start + turns, storms))[..] == [0, 1, 1, 0]
}

test "a bank is on the side that its storm comes from, and leaves the middle and far side clear" {
  (seed, x, y) = each(
    (1, 0, -1),
    (2, 1, -1),
    (3, 1, 0),
    (4, 1, 1),
    (5, 0, 1),
    (6, -1, 1),
    (7, -1, 0),
    (8, -1, -1),
  )
  camera = Camera { focus: Vec2.zero(), span: 27, aspect: each(F32(0.5), 1.6) }
  light = Light(0.1, 3, 1, camera.aspect)
  bank = bank_at(turn_before(8) - 20, of_winter(:stormy, seed)) else panic("a storm is coming")
  colors = [F32(0.45), 0, -0.45].map(
    way => bank.color_at(
      vec2(F32(x), F32(y)) * way + vec2(0.5, 0.55 - way.abs() / 9),
      camera,
      light,
    )
  )
  expect colors[0].a > 0.9 and colors[0].g < light.on_snow().g / 2
  expect colors[1].a == 0 and colors[2].a == 0
}
