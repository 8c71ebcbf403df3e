// What the picture shows of the sky, the birds and the snow.
import test_tabs { BrowserTab, TestColor, becomes_true, css, wait }
import ./helpers/pixels { brightness, has_black, look_alike, mean, redness, strip }
import ./helpers/reading { birds, figure }
import ./helpers/steps { drag, open_page, skip }

with test_tabs

// ## The sky and the huddle

test "the first screen has a dark huddle with a warm heart, a stained track and a sunset" {
  set_time_limit(20m)
  tab = open_page("/", :for_picture)
  expect mean(strip(tab, 290.0, 232.0), brightness) < 70
  expect mean(strip(tab, 230.0, 185.0), redness) > 20
  expect mean(strip(tab, 420.0, 200.0), brightness) > 170
  expect mean(strip(tab, 50.0, 170.0), redness) > 5
    and mean(strip(tab, 420.0, 200.0), redness) < -10
  expect mean(strip(tab, 70.0, 194.0), color => color.b) + 25
    < mean(strip(tab, 70.0, 238.0), color => color.b)
  expect brightness(tab.color_at(css("canvas"), 96.0, 48.0)) > 245
}

test "midwinter has a moon and an aurora over dark snow" {
  set_time_limit(20m)
  tab = open_page("/?fathers=100&day=33", :for_picture)
  expect tab.texts(css(".day")) == ["Day 33 of 64"]
  expect brightness(tab.color_at(css("canvas"), 240.0, 24.0)) > 230
  sky = List.filled_by(24, k => tab.color_at(css("canvas"), 10.0 + F64(k) * 20.0, 34.0))
  expect sky.any(color => color.g > color.r + 50 and color.g > color.b)
  expect 50 < mean(strip(tab, 420.0, 200.0), brightness) < 130
}

test "a wave passes through the huddle as a ripple of light" {
  set_time_limit(20m)
  tab = open_page("/", :for_picture)
  levels = List.filled_by(14, _ => {
    wait(260ms)
    mean(strip(tab, 240.0, 142.0) + strip(tab, 264.0, 142.0), brightness)
  })

  // The first wave takes nearly three seconds to get here.
  expect levels[6..].any(level => level > levels[4] + 15)
}

test "the heat camera shows a warm middle, and cold birds walking round it" {
  set_time_limit(20m)
  tab = open_page("/", :for_picture)
  tab.click("Heat camera")
  skip(tab, 8s)
  expect mean(strip(tab, 230.0, 175.0), redness) > 50
  expect mean(strip(tab, 440.0, 200.0), brightness) < 60

  // Walkers leave from the west, and pass along the near side.
  near_side = List.filled_by(16, k => tab.color_at(css("canvas"), 170.0, 215.0 + F64(k) * 3.0))
  expect near_side.count(color => redness(color) < -80 and color.b > 150) >= 2
}

// ## A bird from close up

// How much red there is in the air that's 1.5 to 1.8 meters over a followed bird's feet, or beside
// it.
fn red_overhead(tab: BrowserTab, x: F64) -> Int {
  mean(
    List.filled_by(8, k => tab.color_at(css("canvas"), x, 99.0 + F64(k) * 2.0)),
    color => color.r,
  )
}

test "steam shows above a bird who's overheated" {
  set_time_limit(20m)
  tab = open_page("/?fathers=30&day=42", :for_picture)
  tab.set_gpu_drawing(false)
  for _ in 0..5 { tab.press("down") }

  // With nobody walking, F goes from one bird to the next. The third has the thickest coat.
  expect becomes_true(40s, () => birds(tab, "Walking around") == 0 and birds(tab, "Too hot") == 1)
  for key in ["f", "f", "f", "z"] { tab.press(key) }
  skip(tab, 2700ms)
  expect tab.texts(css(".wind b")) == ["Calm, 0 km/h"]
  expect figure(tab, ".father", "Feeling") == "overheated"

  // The steam is warmer in color than the moonlit snow behind it.
  expect red_overhead(tab, 240.0) > (red_overhead(tab, 215.0) + red_overhead(tab, 265.0)) / 2 + 8
}

// The pixels across the toes of a bird who's followed from as close as the camera goes.
fn toes(tab: BrowserTab, y: F64) -> List<TestColor> {
  List.filled_by(16, k => tab.color_at(css("canvas"), 225.0 + F64(k) * 2.0, y))
}

fn is_eggshell(color: TestColor) -> Bool {
  color.g > color.r + 3 and color.g > color.b - 12 and color.g > 170
}

test "a father's egg shows on his feet, and is a chick when the sun is back" {
  set_time_limit(20m)
  tab = open_page("/?fathers=1&day=64", :for_picture)
  tab.press("f")
  for _ in 0..3 { tab.press("z") }
  skip(tab, 9s)
  expect tab.texts(css(".spring h2, .spring p"))
    == ["The sun is back", "You left this winter alone", "1 of 1 egg hatched."]
  expect toes(tab, 175.0).any(is_eggshell)

  // The chick's black cap shows against his father's belly, between the black flippers.
  black_before = toes(tab, 154.0).count(color => brightness(color) < 60)
  skip(tab, 10s)
  expect not toes(tab, 175.0).any(is_eggshell)
  expect toes(tab, 154.0).count(color => brightness(color) < 60) >= black_before + 2

  tab.click("Begin another winter")
  skip(tab, 1s)
  expect tab.texts(css(".day")) == ["Day 1 of 64"] and tab.count(css(".spring")) == 0
}

test "snow covers a bird who's out of fat, all but his feet" {
  set_time_limit(20m)
  tab = open_page("/?fathers=1", :for_picture)
  tab.set_gpu_drawing(false)
  for key in ["f", "z", "z", "z"] { tab.press(key) }
  expect becomes_true(6m, () => tab.texts(css(".doing")) == ["Out of fat, and still"])
  skip(tab, 300ms)
  expect has_black(tab, 231.0, 132.0) and mean(strip(tab, 231.0, 162.0), brightness) < 70

  // He has slumped by now, so these rows cross his head and his back.
  skip(tab, 30s)
  for y in [152.0, 156.0, 162.0] {
    expect strip(tab, 225.0, y).all(color => brightness(color) > 95)
    expect mean(strip(tab, 231.0, y), brightness) > 120
  }

  expect has_black(tab, 225.0, 180.0)
}

// ## The snow and the shore

// A new GPU has nothing left from the last. The camera looks away meanwhile, so that the blowing
// snow, which hangs still in a pause, is scattered out of sight.
fn paint_afresh(tab: BrowserTab) {
  tab.set_gpu_drawing(false)
  tab.click("Look")
  for _ in 0..3 { drag(tab, (470.0, 200.0), (200.0, 200.0)) }
  wait(1s)
  tab.lose_gpu(missing_for: 1s)
  wait(4s)
  tab.click("Show the huddle")
  skip(tab, 3s)
}

test "a winter that's begun during a pause shows its own track" {
  set_time_limit(20m)
  tab = open_page("/?fathers=600", :for_picture)
  tab.click("Pause")
  tab.press("shift+n")
  paint_afresh(tab)
  tab.press("shift+n")
  skip(tab, 1s)
  shown = strip(tab, 120.0, 170.0) + strip(tab, 150.0, 180.0)
  paint_afresh(tab)
  expect look_alike(shown, strip(tab, 120.0, 170.0) + strip(tab, 150.0, 180.0))
}

// The camera stops with the edge at (240, 180).
fn look_at_edge(tab: BrowserTab, east: F64, south: F64) {
  tab.click("Look")
  for _ in 0..7 {
    drag(
      tab,
      (240.0 + east * 130.0, 170.0 + south * 60.0),
      (240.0 - east * 130.0, 170.0 - south * 60.0),
    )
  }

  skip(tab, 3s)
}

test "dark water shows beyond each of the floe's four edges" {
  set_time_limit(20m)
  (east, south) = each((-1.0, 0.0), (1.0, 0.0), (0.0, -1.0), (0.0, 1.0))
  tab = open_page("/?fathers=1", :for_picture)
  tab.set_gpu_drawing(false)
  for key in ["p", "x", "x", "x"] { tab.press(key) }
  look_at_edge(tab, east, south)

  // From this far out, 25 meters is about 85 pixels across or 50 down. To the west and east,
  // this looks a little lower, to be clear of the panel.
  (x, y) = (230.0, if south == 0.0 { 200.0 } else { 180.0 })
  water = mean(strip(tab, x + east * 85.0, y + south * 50.0), brightness)
  snow = mean(strip(tab, x - east * 17.0, y - south * 10.0), brightness)
  expect snow > 170 and water + 50 < snow
}

test "what's at the floe's edge isn't smeared out to sea, on any side" {
  set_time_limit(20m)
  (east, south) = each((-1.0, 0.0), (1.0, 0.0), (0.0, -1.0), (0.0, 1.0))
  tab = open_page("/?fathers=1", :for_picture)
  tab.set_gpu_drawing(false)
  tab.click("Pause")
  look_at_edge(tab, east, south)

  // This is six meters beyond it.
  (x, y) = (230.0 + east * 67.0, 180.0 + south * 41.0)
  offshore = strip(tab, x, y)
  tab.set_gpu_drawing(false)
  tab.click("Ice")
  for inland in [2.0, 8.0] {
    (across, down) = (240.0 - east * inland, 180.0 - south * inland)
    drag(
      tab,
      (across - south * 30.0, down - east * 30.0),
      (across + south * 30.0, down + east * 30.0),
    )
  }

  skip(tab, 1s)
  expect not tab.is_disabled("Level the ice")
  expect look_alike(offshore, strip(tab, x, y))
}
