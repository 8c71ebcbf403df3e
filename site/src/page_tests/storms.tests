// Beginning a storm winter, and how its storms are announced and drawn.
import test_tabs { BrowserTab, css, wait }
import ./helpers/pixels { brightness, mean, strip, veil }
import ./helpers/reading { day_and_kind }
import ./helpers/steps { drag, open_page, settle, skip, wait_for_day }

with test_tabs

// ## Beginning one

test "the button for the other kind of winter asks first, and its key doesn't" {
  set_time_limit(20m)
  tab = open_page("/?fathers=20&day=30", :for_panels)
  tab.click("Begin a storm winter")
  expect tab.has_text(css("dialog"), "Begin a storm winter?")
  tab.press("shift+s")
  tab.click("Cancel")
  expect day_and_kind(tab) == ["Day 30 of 64", "Ordinary winter"]
  tab.click("Begin a storm winter")
  tab.click("Begin")
  expect day_and_kind(tab) == ["Day 1 of 64", "Storm winter"]

  // It's the second winter.
  wait_for_day(tab, 6)
  expect tab.texts(css(".storm")) == ["Storm from the northeast in 2 days"]
  tab.press("shift+s")
  expect day_and_kind(tab) == ["Day 1 of 64", "Ordinary winter"]
}

test "once the eggs have hatched, the button for the other kind of winter doesn't ask" {
  set_time_limit(20m)
  tab = open_page("/?fathers=20&day=64&storms=1", :for_panels)
  wait(9s)
  tab.click("Begin an ordinary winter")
  expect day_and_kind(tab) == ["Day 1 of 64", "Ordinary winter"] and tab.count(css("dialog")) == 0
}

// ## Its storms

test "the page warns of a storm for two days, and then counts the days that are left" {
  set_time_limit(20m)
  tab = open_page("/?storms=1&fathers=20", :for_panels)
  expect tab.texts(css(".kind")) == ["Storm winter"]
  wait_for_day(tab, 5)
  expect tab.count(css(".storm")) == 0
  wait_for_day(tab, 6)
  expect tab.texts(css(".storm")) == ["Storm from the north in 2 days"]
  wait_for_day(tab, 7)
  expect tab.texts(css(".storm")) == ["Storm from the north in 1 day"]
  for k, left in ["5 days", "4 days", "3 days", "2 days", "1 day"] {
    wait_for_day(tab, 8 + k)
    wait(6s)
    expect tab.texts(css(".wind b, .wind small, .storm"))
      == ["Blizzard, 120 km/h", "from the north", "Storm: {left} left"]
  }

  wait_for_day(tab, 13)
  expect tab.count(css(".storm")) == 0
  wait_for_day(tab, 16)
  expect tab.texts(css(".storm")) == ["Storm from the southeast in 2 days"]
  tab.press("shift+n")
  wait_for_day(tab, 6)
  expect tab.texts(css(".kind, .storm")) == ["Storm winter", "Storm from the northeast in 2 days"]
}

// The first storm winter and the ordinary one, at the same moment.
fn both_kinds(query: Str, later: Duration) -> (BrowserTab, BrowserTab) {
  (stormy, ordinary) =
    (open_page("/?storms=1&{query}", :for_panels), open_page("/?{query}", :for_panels))
  for tab in [stormy, ordinary] { tab.resize(480, 300) }
  wait(later)
  for tab in [stormy, ordinary] { tab.set_gpu_drawing(true) }
  settle()
  (stormy, ordinary)
}

test "late on day 27 a dark bank of snow shows in the west, and not in the east" {
  set_time_limit(20m)
  (stormy, ordinary) = both_kinds("day=27", 4s)
  expect stormy.texts(css(".storm")) == ["Storm from the west in 1 day"]
  for y in [100.0, 180.0, 260.0] {
    expect mean(strip(stormy, 20.0, y), brightness) + 30
      < mean(strip(ordinary, 20.0, y), brightness)
    expect (
      mean(strip(stormy, 440.0, y), brightness) - mean(strip(ordinary, 440.0, y), brightness)
    ).abs() < 12
  }
}

// A flake in a west wind is a level streak, so this counts pixels that outshine those above and
// below.
fn streaks(tab: BrowserTab) -> Int {
  [60.0, 150.0, 240.0, 330.0, 420.0].sum(x => {
    column = List.filled_by(30, k => brightness(tab.color_at(css("canvas"), x, 62.0 + F64(k))))
    List.filled_by(28, k => column[k + 1] - max(column[k], column[k + 2])).count(lead => lead > 8)
  })
}

test "on day 30 the snow is thicker, but the huddle shows, and so does a ridge's clear lee" {
  set_time_limit(20m)
  (stormy, ordinary) = both_kinds("day=30", 4s)
  expect veil(stormy, 40.0, 190.0) > veil(ordinary, 40.0, 190.0) + 30
  expect veil(stormy, 230.0, 100.0) > veil(ordinary, 230.0, 100.0) + 30
  expect veil(stormy, 230.0, 215.0) + 80 < veil(stormy, 40.0, 190.0)
  expect streaks(stormy) > 2 * streaks(ordinary)
  ordinary.close()

  before = veil(stormy, 230.0, 100.0)
  stormy.click("Ice")
  drag(stormy, (210.0, 85.0), (210.0, 115.0))
  skip(stormy, 1s)
  expect veil(stormy, 230.0, 100.0) + 25 < before
}
