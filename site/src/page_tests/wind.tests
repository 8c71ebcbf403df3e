// Swinging the wind, by a drag or by the keys.
import test_tabs { BrowserTab, css, wait }
import ./helpers/pixels { brightness }
import ./helpers/reading { birds, figure }
import ./helpers/steps { drag, open_page, skip, wait_a_frame, wait_for_day }

with test_tabs

fn open_snow(tab: BrowserTab) -> List<Int> {
  List.filled_by(
    60,
    k => brightness(tab.color_at(css("canvas"), 410.0 + F64(k % 6) * 10.0, 120.0 + F64(k) * 2.5)),
  )
}

// How many of 60 pixels of open snow change sharply from one frame to the next.
fn flicker(tab: BrowserTab) -> Int {
  before = open_snow(tab)
  wait_a_frame()
  after = open_snow(tab)
  List.filled_by(60, k => (after[k] - before[k]).abs()).count(change => change > 12)
}

test "a drag or the keys swing the wind, which blows snow about" {
  set_time_limit(20m)
  tab = open_page("/?fathers=100", :for_picture)
  drag(tab, (400.0, 120.0), (200.0, 120.0))
  skip(tab, 2s)
  expect tab.texts(css(".wind b, .wind small")) == ["Blizzard, 120 km/h", "from the east"]
  expect tab.attribute(css(".vane"), "style") == "rotate: 180deg;"
  expect flicker(tab) >= 10

  for _ in 0..5 { tab.press("down") }
  for _ in 0..4 { tab.press("right") }
  skip(tab, 2s)
  expect tab.texts(css(".wind b, .wind small")) == ["Calm, 0 km/h", "from the south"]
  expect flicker(tab) <= 3
}

test "each press of an arrow key makes the wind a step harder or gentler" {
  set_time_limit(20m)
  tab = open_page("/?fathers=20", :for_panels)
  for _ in 0..3 { tab.press("up") }
  wait(2s)
  expect tab.texts(css(".wind b")) == ["Blizzard, 120 km/h"]
  for force in [
    "Gale, 95 km/h", "Gale, 70 km/h", "Wind, 50 km/h", "Breeze, 25 km/h", "Calm, 0 km/h",
  ] {
    tab.press("down")
    wait(2s)
    expect tab.texts(css(".wind b")) == [force]
  }
}

test "a blizzard that's dragged up in the thaw sets birds walking" {
  set_time_limit(20m)
  tab = open_page("/?day=59", :for_picture)
  drag(tab, (200.0, 120.0), (400.0, 120.0))
  skip(tab, 30s)
  expect tab.texts(css(".day, .wind b")) == ["Day 62 of 64", "Blizzard, 120 km/h"]
  expect birds(tab, "Walking around") > 100
}

test "a wind that's turned with either arrow key dies down in the thaw, and spares the lone bird" {
  set_time_limit(20m)
  tab = open_page("/?fathers=300&day=59", :for_panels)
  tab.press(each("left", "right"))
  wait_for_day(tab, 64)
  wait(6s)
  expect tab.texts(css(".wind b")) == ["Breeze, 20 km/h"]
  expect figure(tab, ".tally", "A lone bird's fat") == "16.5 kg"
  expect tab.count(css(".comparison")) == 1
}
