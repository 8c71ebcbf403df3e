import test_tabs { BrowserTab, css, open_tab, role, wait }
import ./page_tests/helpers/pixels { brightness, has_black, look_alike, mean, strip, veil }
import ./page_tests/helpers/reading {
  Pair, birds, compared, day_and_kind, expect_ice_button, expect_to_fit, figure, ice_button,
  raise_and_level,
}
import ./page_tests/helpers/steps {
  drag, open_page, settle, skip, touched_at, wait_a_frame, wait_for_day, wait_for_spring,
}

with test_tabs

test "the panel shows two thirds of a small colony still huddled in its second week" {
  set_time_limit(20m)
  tab = open_page("/?fathers=300", :for_picture)
  skip(tab, 72s)
  (standing, walking) = (birds(tab, "In the huddle"), birds(tab, "Walking around"))
  expect tab.texts(css(".day")) == ["Day 10 of 64"] and standing >= 190 and 0 < walking <= 100
}

test "the days pass unless it's paused, and go on after the GPU is lost" {
  set_time_limit(20m)
  tab = open_page("/", :for_picture)
  expect tab.texts(css(".day")) == ["Day 1 of 64"]
  expect tab.texts(css(".tally dt"))
    == ["In the huddle", "Walking around", "Too hot", "Average fat", "A lone bird's fat"]
  expect figure(tab, ".tally", "Average fat") == "17.0 kg"
  expect figure(tab, ".tally", "A lone bird's fat") == "16.9 kg"
  tab.click("Pause")
  skip(tab, 9s)
  expect tab.texts(css(".day")) == ["Day 1 of 64"]
  tab.click("Play")
  skip(tab, 9s)
  tab.lose_gpu(missing_for: 1s)
  wait(3s)
  expect tab.texts(css(".day")) == ["Day 2 of 64"]
  expect mean(strip(tab, 290.0, 232.0), brightness)
    < 70
    < mean(strip(tab, 440.0, 200.0), brightness)
}

test "a drag raises a ridge of blue ice, which can be leveled" {
  set_time_limit(20m)
  tab = open_page("/?fathers=100", :for_picture)
  expect tab.is_disabled("Level the ice")
  tab.click("Ice")
  expect tab.texts(css(".hint")) == ["Draw across the snow to raise a ridge of ice."]
  drag(tab, (390.0, 140.0), (460.0, 140.0))
  skip(tab, 1s)
  expect mean(strip(tab, 410.0, 136.0), color => color.g - color.r) > 25
  tab.click("Level the ice")
  wait_a_frame()
  expect mean(strip(tab, 410.0, 136.0), color => color.g - color.r) < 5
}

test "a ridge that's leveled during a pause leaves no mark" {
  set_time_limit(20m)
  tab = open_page("/?fathers=1", :for_picture)
  tab.click("Ice")
  for y in [194.0, 200.0, 206.0] { drag(tab, (380.0, y), (460.0, y)) }
  skip(tab, 1s)
  tab.click("Pause")
  tab.click("Level the ice")
  settle()
  expect mean(strip(tab, 410.0, 200.0), brightness) > 170
}

data Progress { day: Text, average_fat: Text }

fn progress(tab: BrowserTab) -> Progress {
  settle()
  average_fat = if tab.count(css(".comparison")) == 0 {
    figure(tab, ".tally", "Average fat")
  } else {
    compared(tab, ".tally", "Average fat").yours
  }

  Progress { day: tab.texts(css(".day"))[0], average_fat }
}

test "no button, key or drag gives fat back or turns back the days, but those that begin a winter" {
  set_time_limit(20m)
  tab = open_page("/?fathers=20&day=30", :for_picture)
  tab.set_gpu_drawing(false)
  fresh = progress(tab)
  wait(10s)
  tab.click("Pause")
  paused = progress(tab)
  expect paused.day == "Day 31 of 64" and paused.average_fat < fresh.average_fat

  for tool in ["Wind", "Ice", "Look"] {
    tab.click(tool)
    drag(tab, (390.0, 140.0), (460.0, 140.0))
    expect progress(tab) == paused
  }

  for label in [
    "Level the ice",
    "Put the ice back",
    "Heat camera",
    "Show the huddle",
    "Help",
    "Close",
    "Begin a storm winter",
    "Cancel",
  ] {
    tab.click(label)
    expect progress(tab) == paused
  }

  for key in [
    "left", "right", "up", "down", "w", "i", "l", "z", "x", "h", "n", "f", "r", "u", "b",
    "shift+left",
  ] {
    tab.press(key)
    tab.press("escape")
    expect progress(tab) == paused
  }

  tab.press("shift+n")
  expect progress(tab).day == "Day 1 of 64"
}

test "the address sets the colony and the day, unless it asks for too much or too little" {
  (query, fathers, day) = each(
    ("fathers=6000&day=64", 6000, 64),
    ("fathers=6001&day=65", 2400, 1),
    ("fathers=0&day=0", 2400, 1),
    ("day=x&fathers=7", 7, 1),
  )
  report = Report.of(first_world("http://127.0.0.1/?{query}").winter())
  expect report.standing == fathers and report.day == day
}

test "a pinch zooms in, and leaves the wind alone" {
  set_time_limit(20m)
  tab = open_page("/?fathers=1", :for_picture)
  tab.click("Pause")
  expect not has_black(tab, 231.0, 198.0)
  tab.set_gpu_drawing(false)
  tab.finger_down(css("canvas"), 225.0, 175.0, finger: 1)
  tab.finger_down(css("canvas"), 255.0, 175.0, finger: 2)
  for k in 1..=19 {
    tab.finger_move(css("canvas"), 225.0 - F64(k) * 5.0, 175.0, finger: 1)
    tab.finger_move(css("canvas"), 255.0 + F64(k) * 5.0, 175.0, finger: 2)
  }

  expect tab.count(css(".wind-arrow")) == 0
  tab.finger_up(finger: 1)
  tab.finger_up(finger: 2)
  skip(tab, 2s)

  // His flipper now reaches down to where there was only snow.
  expect has_black(tab, 231.0, 198.0)
}

test "the gale goes on when one finger of a pinch lifts before the other" {
  set_time_limit(20m)
  tab = open_page("/?fathers=1", :for_picture)
  tab.set_gpu_drawing(false)
  tab.finger_down(css("canvas"), 225.0, 175.0, finger: 1)
  tab.finger_down(css("canvas"), 255.0, 175.0, finger: 2)
  tab.finger_move(css("canvas"), 300.0, 175.0, finger: 2)
  tab.finger_up(finger: 1)
  tab.finger_move(css("canvas"), 302.0, 175.0, finger: 2)
  tab.finger_up(finger: 2)
  wait(2s)
  expect tab.texts(css(".wind b"))[0].starts_with("Gale")
}

// In each turn a finger lands or lifts, and then all that are down slide a little.
fn expect_only_a_lone_finger_to_blow(tab: BrowserTab, turns: [Int]) {
  var down = Set<Int>(), has_pinched = false
  for turn, finger in turns {
    y = 20.0 + F64(turn) * 20.0
    if down.has(finger) {
      tab.finger_up(finger: finger)
      down.swap_remove(finger)
    } else {
      tab.finger_down(css("canvas"), F64(finger) * 50.0, y, finger: finger)
      down.add(finger)
    }

    has_pinched = down.size > 1 or (has_pinched and down.size == 1)
    for held in down {
      tab.finger_move(css("canvas"), F64(held) * 50.0, y + 20.0, finger: held)
    }

    expect (tab.count(css(".wind-arrow")) == 1) == (down.size == 1 and not has_pinched)
  }

  for held in down { tab.finger_up(finger: held) }
}

test "fingers work the tool just when there has been only one since the screen was clear" {
  set_time_limit(20m)
  tab = open_tab("/")

  // These are all the orders of four turns, with the fingers numbered as they first land.
  for order in 0..27 {
    turns = [27, 9, 3, 1].map(place => order / place % 3 + 1)
    if turns.first_where(finger => finger != 1) == 3 { continue }
    expect_only_a_lone_finger_to_blow(tab, turns)
  }
}

test "the help lists the keys, and everything fits on a phone" {
  set_time_limit(20m)
  tab = open_page("/?fathers=1", :for_picture)
  tab.set_gpu_drawing(false)
  tab.resize(390, 800)
  toolbar = tab.bounding_box(css(".toolbar"))
  expect toolbar.x >= 0.0 and toolbar.height < 60.0
  expect not tab.bounding_box(css("h1")).overlaps(tab.bounding_box(css(".wind")))
  tab.click("Help")
  expect tab.has_text(css("dialog"), "Follow a walker")
  expect tab.has_text(css("dialog"), "Put the ice back")
  expect tab.has_text(css("dialog"), "In a storm winter")
  expect tab.has_text(css("dialog"), "can drift onto an old ridge, so it's wise to level")
  expect tab.has_text(css("dialog"), "Your wind bites even in the thaw")
  tab.click("Close")
  expect tab.count(css("dialog")) == 0
}

test "the help opens at its top, in any window" {
  set_time_limit(20m)
  (width, height) = each((320, 568), (800, 360), (1366, 650), (1920, 1080))
  tab = open_tab("/")
  tab.resize(width, height)
  tab.press("?")
  expect tab.bounding_box(css("dialog h2")).y >= tab.bounding_box(css("dialog")).y
}

test "a browser with no GPU is told so" {
  tab = open_tab("/")
  expect tab.is_visible("This page needs WebGPU.")
}

test "the address asks for a storm winter, with any colony and day" {
  (query, kind) = each(
    ("storms=1", Kind.stormy),
    ("storms=0", :ordinary),
    ("storms=x", :ordinary),
    ("", :ordinary),
  )
  report = Report.of(first_world("http://127.0.0.1/?fathers=600&day=45&{query}").winter())
  expect (report.kind, report.standing, report.day) == (kind, 600, 45)
}

test "the page warns of a storm for two days, and then counts the days that are left" {
  set_time_limit(20m)
  tab = open_page("/?storms=1&fathers=20", :for_panels)
  expect tab.texts(css(".kind")) == ["Storm winter"]
  wait_for_day(tab, 5)
  expect tab.count(css(".storm")) == 0
  wait_for_day(tab, 6)
  expect tab.texts(css(".storm")) == ["Storm from the north in 2 days"]
  wait_for_day(tab, 7)
  expect tab.texts(css(".storm")) == ["Storm from the north in 1 day"]
  for k, left in ["5 days", "4 days", "3 days", "2 days", "1 day"] {
    wait_for_day(tab, 8 + k)
    wait(6s)
    expect tab.texts(css(".wind b, .wind small, .storm"))
      == ["Blizzard, 120 km/h", "from the north", "Storm: {left} left"]
  }

  wait_for_day(tab, 13)
  expect tab.count(css(".storm")) == 0
  wait_for_day(tab, 16)
  expect tab.texts(css(".storm")) == ["Storm from the southeast in 2 days"]
  tab.press("shift+n")
  wait_for_day(tab, 6)
  expect tab.texts(css(".kind, .storm")) == ["Storm winter", "Storm from the northeast in 2 days"]
}

test "the button for the other kind of winter asks first, and its key doesn't" {
  set_time_limit(20m)
  tab = open_page("/?fathers=20&day=30", :for_panels)
  tab.click("Begin a storm winter")
  expect tab.has_text(css("dialog"), "Begin a storm winter?")
  tab.press("shift+s")
  tab.click("Cancel")
  expect day_and_kind(tab) == ["Day 30 of 64", "Ordinary winter"]
  tab.click("Begin a storm winter")
  tab.click("Begin")
  expect day_and_kind(tab) == ["Day 1 of 64", "Storm winter"]

  // It's the second winter.
  wait_for_day(tab, 6)
  expect tab.texts(css(".storm")) == ["Storm from the northeast in 2 days"]
  tab.press("shift+s")
  expect day_and_kind(tab) == ["Day 1 of 64", "Ordinary winter"]
}

test "once the eggs have hatched, the button for the other kind of winter doesn't ask" {
  set_time_limit(20m)
  tab = open_page("/?fathers=20&day=64&storms=1", :for_panels)
  wait(9s)
  tab.click("Begin an ordinary winter")
  expect day_and_kind(tab) == ["Day 1 of 64", "Ordinary winter"] and tab.count(css("dialog")) == 0
}

// The first storm winter and the ordinary one, at the same moment.
fn both_kinds(query: Str, later: Duration) -> (BrowserTab, BrowserTab) {
  (stormy, ordinary) =
    (open_page("/?storms=1&{query}", :for_panels), open_page("/?{query}", :for_panels))
  for tab in [stormy, ordinary] { tab.resize(480, 300) }
  wait(later)
  for tab in [stormy, ordinary] { tab.set_gpu_drawing(true) }
  settle()
  (stormy, ordinary)
}

test "late on day 27 a dark bank of snow shows in the west, and not in the east" {
  set_time_limit(20m)
  (stormy, ordinary) = both_kinds("day=27", 4s)
  expect stormy.texts(css(".storm")) == ["Storm from the west in 1 day"]
  for y in [100.0, 180.0, 260.0] {
    expect mean(strip(stormy, 20.0, y), brightness) + 30
      < mean(strip(ordinary, 20.0, y), brightness)
    expect (
      mean(strip(stormy, 440.0, y), brightness) - mean(strip(ordinary, 440.0, y), brightness)
    ).abs() < 12
  }
}

// A flake in a west wind is a level streak, so this counts pixels that outshine those above and
// below.
fn streaks(tab: BrowserTab) -> Int {
  [60.0, 150.0, 240.0, 330.0, 420.0].sum(x => {
    column = List.filled_by(30, k => brightness(tab.color_at(css("canvas"), x, 62.0 + F64(k))))
    List.filled_by(28, k => column[k + 1] - max(column[k], column[k + 2])).count(lead => lead > 8)
  })
}

test "on day 30 the snow is thicker, but the huddle shows, and so does a ridge's clear lee" {
  set_time_limit(20m)
  (stormy, ordinary) = both_kinds("day=30", 4s)
  expect veil(stormy, 40.0, 190.0) > veil(ordinary, 40.0, 190.0) + 30
  expect veil(stormy, 230.0, 100.0) > veil(ordinary, 230.0, 100.0) + 30
  expect veil(stormy, 230.0, 215.0) + 80 < veil(stormy, 40.0, 190.0)
  expect streaks(stormy) > 2 * streaks(ordinary)
  ordinary.close()

  before = veil(stormy, 230.0, 100.0)
  stormy.click("Ice")
  drag(stormy, (210.0, 85.0), (210.0, 115.0))
  skip(stormy, 1s)
  expect veil(stormy, 230.0, 100.0) + 25 < before
}

test "the tally shows the winter left alone from the first touch, and not for looking or hurrying" {
  set_time_limit(20m)
  tab = open_page("/?storms=1&fathers=1&day=8", :for_panels)
  for label in ["Hurry", "Pause", "Play", "Heat camera", "Look", "Show the huddle"] {
    tab.click(label)
  }

  drag(tab, (100.0, 400.0), (200.0, 450.0))
  for key in ["z", "f", "escape", "p"] { tab.press(key) }
  settle()
  fat = figure(tab, ".tally", "Average fat")
  expect tab.count(css(".comparison")) == 0
  tab.press("r")
  settle()
  expect tab.texts(css(".tally th")) == ["Yours", "Left alone", "Out of fat", "Average fat"]
  expect tab.texts(css(".tally dt"))
    == ["In the huddle", "Walking around", "Too hot", "A lone bird's fat"]
  expect compared(tab, ".tally", "Out of fat") == Pair { yours: "0", left_alone: "0" }
  expect compared(tab, ".tally", "Average fat") == Pair { yours: fat, left_alone: fat }

  // The ridge keeps him going for longer.
  tab.click("Hurry")
  while compared(tab, ".tally", "Out of fat").left_alone == "0" { wait(1s) }
  expect compared(tab, ".tally", "Out of fat").yours == "0"
  later = compared(tab, ".tally", "Average fat")
  expect later.yours != "0.0 kg" and later.left_alone == "0.0 kg"
}

test "the ending compares both winters, and the winter can be tried again" {
  set_time_limit(20m)
  tab = open_page("/?storms=1&fathers=20&day=52", :for_panels)
  tab.press("r")
  wait_for_spring(tab)
  expect tab.texts(css(".spring p")) == ["You saved none and lost none", "20 of 20 eggs hatched."]
  expect tab.texts(css(".spring th")) == ["Yours", "Left alone", "Eggs hatched", "Average fat"]
  expect compared(tab, ".spring", "Eggs hatched") == Pair { yours: "20", left_alone: "20" }
  fat = compared(tab, ".spring", "Average fat")
  expect fat.yours > fat.left_alone
  line_left_alone = tab.attribute(css("polyline.left-alone"), "points")
  expect tab.attribute(css("polyline.yours"), "points") != line_left_alone

  tab.click("Try this winter again")
  expect day_and_kind(tab) == ["Day 52 of 64", "Storm winter"] and tab.is_disabled("Level the ice")
  wait_for_spring(tab)
  for key in ["r", "up"] { tab.press(key) }
  wait(1s)
  expect tab.texts(css(".verdict, .spring dd")) == ["You left this winter alone", fat.left_alone]
  expect tab.count(css(".comparison")) == 0
  expect tab.texts(css(".chart figcaption span")) == ["Left alone", "Storms"]
  expect tab.count(css(".chart polyline")) == 1
  expect tab.attribute(css("polyline.left-alone"), "points") == line_left_alone
  tab.click("Begin another winter")
  expect day_and_kind(tab) == ["Day 1 of 64", "Storm winter"]
}

test "a storm winter that's been touched fits a phone, and so does its ending with its chart" {
  set_time_limit(20m)
  tab = open_page("/?storms=1&fathers=20&day=36", :for_panels)
  tab.press("r")
  settle()
  expect tab.texts(css(".storm")) == ["Storm from the northeast in 2 days"]
  always_there: List<Text> = [css("h1"), css(".day"), css(".kind"), css(".wind"), css(".toolbar")]
  for (width, height) in [(360, 640), (800, 360), (1110, 700), (390, 800)] {
    tab.resize(width, height)
    expect_to_fit(tab, width, height, always_there + [css(".storm"), css(".hint"), css(".tally")])
    expect tab.bounding_box(css(".toolbar")).height < 60.0
  }

  wait_for_spring(tab)
  expect tab.texts(css(".chart .days span")) == ["Day 36", "Average fat", "Day 64"]
  expect tab.texts(css(".chart figcaption span")) == ["Your winter", "Left alone", "Storms"]

  // The storms begin two and twelve days in, of twenty-nine.
  expect tab.attribute(css(".chart svg"), "viewBox")?.starts_with("0 0 29 ") == true
  expect tab.count(css(".chart rect")) == 2
  expect tab.count(css(".chart rect[width='5']:is([x='2'], [x='12'])")) == 2

  buttons: List<Text> = [css(".spring button.primary"), css(".spring button:not(.primary)")]
  expect_to_fit(tab, 390, 800, always_there + buttons + [css(".chart"), css(".comparison")])
  for (width, height) in [(390, 800), (360, 640), (800, 360), (1280, 720), (1330, 720)] {
    tab.resize(width, height)
    expect_to_fit(tab, width, height, always_there + buttons)
    expect_to_fit(tab, width, height, always_there + [css(".spring")])

    // The chick that the camera goes to is in the middle, and 55% to 60% of the way down.
    ending = tab.bounding_box(css(".spring"))
    expect ending.y + ending.height < F64(height) * 0.55
      or ending.x + ending.width < F64(width) * 0.47
  }
}

// Moves the huddle to the right of the window, so that what's west of it is clear of the tally.
fn look_west(tab: BrowserTab, tenths: Int) {
  for _ in 0..tenths { tab.press("shift+left") }
}

// How many of 24 pixels are as blue-green as ice. Much of a ridge is white with snow.
fn icy_pixels(tab: BrowserTab, x: F64, y: F64) -> Int {
  [y - 2.0, y, y + 2.0].sum(row => strip(tab, x, row).count(color => color.g - color.r > 25))
}

test "the eraser's button, or U, puts the ice back, and it shows in a pause" {
  set_time_limit(20m)
  tab = open_page("/", :for_picture)
  tab.set_gpu_drawing(false)
  tab.click("Pause")
  tab.press("u")
  expect_ice_button(tab, "Level the ice", is_disabled: true)
  expect tab.count(css(".comparison")) == 0
  eraser = tab.attribute(css("{ice_button} path:first-child"), "d")
  place = tab.bounding_box("Level the ice")

  raise_and_level(tab)
  look_west(tab, 5)
  skip(tab, 2s)
  expect icy_pixels(tab, 295.0, 160.0) == 0 and tab.bounding_box("Put the ice back") == place
  expect tab.attribute(css("{ice_button} path:first-child"), "d") != eraser
  tab.click("Put the ice back")
  skip(tab, 1s)
  expect_ice_button(tab, "Level the ice")
  expect icy_pixels(tab, 295.0, 160.0) >= 3
  ridge = strip(tab, 295.0, 160.0)
  tab.press("u")
  expect_ice_button(tab, "Level the ice")
  expect look_alike(ridge, strip(tab, 295.0, 160.0))

  tab.click("Level the ice")
  expect_ice_button(tab, "Put the ice back")
  tab.press("u")
  skip(tab, 1s)
  expect_ice_button(tab, "Level the ice")
  expect look_alike(ridge, strip(tab, 295.0, 160.0))
}

test "the eraser's button keeps the focus as it changes, and no tooltip keeps its old words" {
  set_time_limit(20m)
  tab = open_page("/?fathers=20", :for_panels)
  raise_and_level(tab)

  // A key makes the focus show on a button that was clicked, and so opens its tooltip.
  tab.press("u")
  expect_ice_button(tab, "Level the ice")
  expect tab.is_focused("Level the ice") and tab.texts(role(:tooltip)) != ["Put the ice back"]
  tab.press("enter")
  expect_ice_button(tab, "Put the ice back")
  for label in ["Pause", "Put the ice back"] { tab.hover(label) }
  wait(1s)
  expect tab.texts(role(:tooltip)) == ["Put the ice back"]
}

test "a ridge that's put back a day into a storm clears the air behind it" {
  set_time_limit(20m)
  tab = open_page("/?storms=1&day=26", :for_panels)
  tab.resize(480, 300)
  tab.press("r")
  look_west(tab, 6)
  wait_for_day(tab, 28)
  tab.click("Level the ice")
  wait_for_day(tab, 29)
  skip(tab, 0s)
  before = veil(tab, 345.0, 130.0)
  tab.press("u")
  skip(tab, 1s)
  expect veil(tab, 345.0, 130.0) + 25 < before
}

test "the offer stands through wind, a zoom and a ridge in the sky, and ends with new ice" {
  set_time_limit(20m)
  tab = open_page("/", :for_picture)
  tab.set_gpu_drawing(false)
  tab.click("Pause")
  for key in ["r", "x"] { tab.press(key) }
  look_west(tab, 3)
  skip(tab, 2s)
  expect icy_pixels(tab, 255.0, 160.0) >= 3
  tab.set_gpu_drawing(false)
  tab.click("Level the ice")
  drag(tab, (400.0, 120.0), (300.0, 120.0))
  for key in ["z", "x", "i"] { tab.press(key) }
  drag(tab, (220.0, 20.0), (270.0, 20.0))
  expect_ice_button(tab, "Put the ice back")

  drag(tab, (420.0, 112.0), (460.0, 112.0))
  expect_ice_button(tab, "Level the ice")
  tab.press("u")
  skip(tab, 1s)
  expect icy_pixels(tab, 430.0, 109.0) >= 3 and icy_pixels(tab, 255.0, 160.0) == 0
  tab.click("Level the ice")
  expect_ice_button(tab, "Put the ice back")
  tab.press("u")
  skip(tab, 1s)
  expect icy_pixels(tab, 430.0, 109.0) >= 3 and icy_pixels(tab, 255.0, 160.0) == 0
}

test "the offer stands at the ending, and goes when any winter begins" {
  set_time_limit(20m)
  tab = open_page("/?day=64", :for_panels)
  raise_and_level(tab)
  wait_for_spring(tab)
  expect_ice_button(tab, "Put the ice back")
  tab.click(each("Try this winter again", "Begin another winter", "Begin a storm winter"))
  expect_ice_button(tab, "Level the ice", is_disabled: true)
  tab.press("u")
  expect_ice_button(tab, "Level the ice", is_disabled: true)
  expect tab.count(css(".spring, .comparison")) == 0
}

test "once all 4,000 blocks are back, the page says again that there are no more" {
  set_time_limit(20m)
  tab = open_page("/", :for_panels)
  for key in ["p", "x", "x", "x", "x", "i"] { tab.press(key) }
  wait(3s)
  for row in 0..12 {
    y = 560.0 + F64(row) * 8.0
    drag(tab, (100.0, y), (380.0, y))
  }

  no_more = "That's all the ice there is. Level it to raise more."
  expect_ice_button(tab, "Level the ice")
  expect tab.is_visible(no_more)
  tab.click("Level the ice")
  expect_ice_button(tab, "Put the ice back")
  expect not tab.is_visible(no_more)
  tab.click("Put the ice back")
  expect_ice_button(tab, "Level the ice")
  expect tab.is_visible(no_more)
}

// Where the kind's label begins in each of these windows. It has to be clear of the panel below.
fn label_places(tab: BrowserTab, panel: Text) -> List<(F64, F64)> {
  var places = List<(F64, F64)>()
  for (width, height) in [(320, 568), (360, 640), (412, 915), (441, 800), (1100, 690), (390, 800)] {
    tab.resize(width, height)
    label = tab.bounding_box(css(".kind"))
    expect label.y + label.height + 6.0 <= tab.bounding_box(panel).y
    places.push((label.x, label.y))
  }

  places
}

test "either kind's label stays in one place all winter, with clear space under it" {
  set_time_limit(20m)
  query = each("storms=1", "storms=0")
  tab = open_page("/?{query}&day=9", :for_panels)
  on_day_9 = label_places(tab, css(".tally"))
  wait_for_day(tab, 10)
  expect label_places(tab, css(".tally")) == on_day_9
  raise_and_level(tab)
  expect tab.bounding_box(css(".toolbar")).height < 60.0

  tab.visit("/?{query}&day=64")
  wait(1s)
  expect label_places(tab, css(".tally")) == on_day_9
  wait_for_spring(tab)
  expect label_places(tab, css(".spring")) == on_day_9
}

test "on a laptop the ending's chart is tall, and the buttons, the toolbar and the chick all show" {
  set_time_limit(20m)
  tab = open_page("/?storms=1&day=52", :for_panels)
  tab.press("r")
  wait_for_spring(tab)
  for (width, height) in [(900, 540), (1100, 700), (1366, 650), (1920, 1080), (1100, 690)] {
    tab.resize(width, height)
    expect tab.bounding_box(css(".chart svg")).height >= 100.0
    expect_to_fit(tab, width, height, [css(".kind"), css(".spring"), css(".toolbar")])

    // Buttons that had to be scrolled to would stick to the bottom, over the chart's legend.
    expect_to_fit(tab, width, height, [css(".chart"), css(".spring footer")])
    ending = tab.bounding_box(css(".spring"))
    expect ending.x + ending.width < F64(width) * 0.47
  }

  // The chick's black cap shows against the belly of the father who's in the middle.
  skip(tab, 10s)
  expect brightness(tab.color_at(css("canvas"), 549.0, 363.0)) < 70
  expect brightness(tab.color_at(css("canvas"), 549.0, 335.0)) > 170
}

// Two fingers spread from `gap` pixels apart to 70 more. A test's browser forgets its zoom as they
// lift, so this looks before they do.
fn expect_a_pinch_to_keep_the_size(tab: BrowserTab, x: F64, y: F64, gap: F64) {
  before = tab.bounding_box(css("canvas"))
  (target, across, down) = touched_at(tab, x, y)
  tab.finger_down(target, across - gap / 2.0, down, finger: 1)
  tab.finger_down(target, across + gap / 2.0, down, finger: 2)
  tab.finger_move(target, across - gap / 2.0 - 35.0, down, finger: 1)
  tab.finger_move(target, across + gap / 2.0 + 35.0, down, finger: 2)
  expect tab.bounding_box(css("canvas")) == before
  for finger in [1, 2] { tab.finger_up(finger: finger) }
}

test "a pinch on the ending or on Help leaves the toolbar on the screen, and a finger scrolls them" {
  set_time_limit(20m)
  panel = each(".spring", "dialog")
  tab = open_page("/?fathers=20&day=64", :for_fingers)
  tab.press("r")
  wait_for_spring(tab)
  if panel == "dialog" { tab.tap("Help") }
  chart = tab.bounding_box(css(".chart svg"))
  (x, y) = (chart.x + chart.width / 2.0, chart.y + chart.height / 2.0)
  expect_a_pinch_to_keep_the_size(tab, x, y, 100.0)

  // The ending only has anything to scroll on a shorter phone.
  tab.resize(390, 560)
  top = tab.bounding_box(css("{panel} h2")).y
  (target, across, down) = touched_at(tab, x, 200.0)
  tab.finger_down(target, across, down)
  tab.finger_move(target, across, down - 80.0)
  tab.finger_up()
  expect tab.bounding_box(css("{panel} h2")).y < top - 10.0

  tab.resize(390, 664)
  if panel == "dialog" { tab.tap("Close") }
  tab.tap("Begin another winter")
  expect day_and_kind(tab) == ["Day 1 of 64", "Ordinary winter"]
  expect_to_fit(tab, 390, 664, [css(".day"), css(".wind"), css(".toolbar")])
}

// Each row is tried with both fingers near the middle, and with them far enough apart to be on
// different things.
test "no pinch magnifies the page, wherever it is and whatever is showing" {
  set_time_limit(20m)
  showing = each("the tally", "a father", "the question", "Help", "the ending")
  tab = open_page("/?fathers=1&day={if showing == "the ending" { 64 } else { 1 }}", :for_fingers)
  match showing {
    "a father" => tab.press("f")
    "the question" => tab.tap("Begin a storm winter")
    "Help" => tab.tap("Help")
    "the ending" => wait_for_spring(tab)
    else => {}
  }

  settle()
  for y in [8.0, 120.0, 190.0, 260.0, 330.0, 390.0, 520.0, 632.0] {
    for gap in [40.0, 300.0] { expect_a_pinch_to_keep_the_size(tab, 195.0, y, gap) }
  }
}

test "a ridge goes on from where it had got to if the camera moves, unless the pointer is let go" {
  set_time_limit(20m)
  lets_go = each(false, true)
  tab = open_page("/?fathers=1", :for_picture)
  tab.set_gpu_drawing(false)
  for key in ["p", "i"] { tab.press(key) }
  tab.point_at(css("canvas"), 420.0, 110.0)
  tab.pointer_down()
  tab.point_at(css("canvas"), 420.0, 140.0)
  if lets_go { tab.pointer_up() }

  // The end of the ridge goes about 95 pixels to the left.
  for _ in 0..2 { tab.press("shift+right") }
  wait(1s)
  if lets_go { tab.pointer_down() }
  tab.point_at(css("canvas"), 420.0, 170.0)
  tab.pointer_up()
  skip(tab, 1s)
  expect (icy_pixels(tab, 365.0, 137.0) > 0) == not lets_go
}

// The second click is on whatever is there by then. Frames come as often as on a real screen.
fn click_twice(tab: BrowserTab, button: Str, gap: Duration, by_finger: Bool = false) {
  tab.set_frame_rate(60)
  tab.hover(button)
  box = tab.bounding_box(button)
  for pause in [gap, 0ms] {
    if by_finger {
      (target, x, y) = touched_at(tab, box.x + box.width / 2.0, box.y + box.height / 2.0)
      tab.finger_down(target, x, y)
      tab.finger_up()
    } else {
      tab.pointer_down()
      tab.pointer_up()
    }

    wait(pause)
  }

  tab.set_frame_rate(4)
}

test "at the ending, a double click on the storm button begins one storm winter" {
  set_time_limit(20m)
  tab = open_page("/?fathers=20&day=64", :for_panels)
  wait_for_spring(tab)
  click_twice(tab, "Begin a storm winter", each(50ms, 180ms, 300ms))
  expect day_and_kind(tab) == ["Day 1 of 64", "Storm winter"] and tab.count(css("dialog")) == 0

  // It's the second winter.
  tab.click("Hurry")
  wait_for_day(tab, 6)
  expect tab.texts(css(".storm")) == ["Storm from the northeast in 2 days"]
}

test "a double click on the eraser levels the ice, and one a second later puts it back" {
  set_time_limit(20m)
  tab = open_page("/?fathers=20", :for_panels)
  tab.press("r")
  expect_ice_button(tab, "Level the ice")
  for gap in [50ms, 150ms, 300ms] {
    for (before, after) in [
      ("Level the ice", "Put the ice back"), ("Put the ice back", "Level the ice"),
    ] {
      click_twice(tab, before, gap)
      wait(400ms)
      expect_ice_button(tab, after)
    }
  }
}

// The panels change five times a second, so these gaps fall on both sides of a change.
test "in any state, by mouse or finger, a double click does just what its button said before it" {
  set_time_limit(20m)
  by_finger = each(false, true)
  tab = open_page("/", :for_fingers)
  for step in 0..6 {
    gap = 50ms + 50ms * step
    (kind, other, invitation) = if step % 2 == 0 {
      ("storms=0", "Storm winter", "Begin a storm winter")
    } else {
      ("storms=1", "Ordinary winter", "Begin an ordinary winter")
    }

    tab.visit("/?fathers=1&day=64&{kind}")
    wait(1s)
    click_twice(tab, invitation, gap, by_finger: by_finger)
    expect tab.has_text(css("dialog"), "{invitation}?")
    tab.click("Cancel")
    tab.press("r")
    expect day_and_kind(tab)[0] == "Day 64 of 64" and tab.count(css("dialog")) == 0

    click_twice(tab, "Level the ice", gap, by_finger: by_finger)
    expect_ice_button(tab, "Put the ice back")
    click_twice(tab, "Put the ice back", gap, by_finger: by_finger)
    expect_ice_button(tab, "Level the ice")

    wait_for_spring(tab)
    click_twice(tab, invitation, gap, by_finger: by_finger)
    expect day_and_kind(tab) == ["Day 1 of 64", other] and tab.count(css("dialog")) == 0
  }
}

test "clicks that are a second apart both count, and so do quick ones on different buttons" {
  set_time_limit(20m)
  tab = open_page("/?fathers=20&day=64", :for_panels)
  tab.press("r")
  wait_for_spring(tab)
  click_twice(tab, "Level the ice", 1s)
  expect_ice_button(tab, "Level the ice")
  tab.click("Level the ice")
  click_twice(tab, "Begin a storm winter", 1s)
  expect tab.has_text(css("dialog"), "Begin an ordinary winter?")
}

fn lit_pace(tab: BrowserTab) -> Text {
  tab.name_of(css("[aria-label='Pace'] [aria-pressed='true']"))
}

test "P pauses a hurry, and then plays on at the usual pace" {
  set_time_limit(20m)
  tab = open_page("/?fathers=20", :for_panels)
  tab.click("Hurry")
  expect lit_pace(tab) == "Hurry"
  tab.press("p")
  expect lit_pace(tab) == "Pause"
  tab.press("p")
  expect lit_pace(tab) == "Play"
}

test "a tool's hint shows for about 25 seconds, or until the tool is used" {
  set_time_limit(20m)
  tab = open_page("/?fathers=20", :for_panels)

  // The page has been open for a second already.
  wait(22s)
  expect tab.texts(css(".hint"))
    == ["Drag to swing the wind. A longer drag blows harder. Tap a bird to follow him."]
  wait(4s)
  expect tab.count(css(".hint")) == 0
  tab.press("l")
  expect tab.texts(css(".hint")) == ["Drag to look around, and scroll or pinch to zoom."]
  drag(tab, (100.0, 400.0), (200.0, 450.0))
  expect tab.count(css(".hint")) == 0
}

test "the tally and the ending tell of a colony that has starved" {
  set_time_limit(20m)
  tab = open_page("/?fathers=1&storms=1", :for_panels)
  wait_for_day(tab, 50)
  expect tab.texts(css(".tally dt")) == [
    "In the huddle", "Walking around", "Too hot", "Out of fat", "Average fat", "A lone bird's fat",
  ]
  expect ["In the huddle", "Walking around", "Too hot"].all(label => birds(tab, label) == 0)
  expect birds(tab, "Out of fat") == 1 and figure(tab, ".tally", "Average fat") == "0.0 kg"
  expect figure(tab, ".tally", "A lone bird's fat") == "gone on day 29"
  wait_for_spring(tab)
  expect tab.texts(css(".spring p")) == ["You left this winter alone", "0 of 1 egg hatched."]
}

test "quick presses of Enter on the eraser count once, but U counts just after a click" {
  set_time_limit(20m)
  presses_u = each(true, false)
  tab = open_page("/?fathers=20", :for_panels)
  tab.set_frame_rate(60)
  tab.press("r")
  wait(1s)
  tab.click("Level the ice")
  wait(1s)
  for pause in [300ms, 300ms, 300ms, 1s] {
    tab.press("enter")
    wait(pause)
  }

  expect tab.attribute(css(ice_button), "aria-label") == "Level the ice"
  tab.click("Level the ice")
  wait(100ms)

  // The run without U shows that the click counted.
  if presses_u { tab.press("u") }
  expect_ice_button(tab, if presses_u { "Level the ice" } else { "Put the ice back" })
}
