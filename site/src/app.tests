import test_tabs { BrowserTab, css, open_tab, wait }
import ./page_tests/helpers/pixels { brightness, has_black, mean, strip }
import ./page_tests/helpers/reading {
  day_and_kind, expect_ice_button, expect_to_fit, figure, ice_button, raise_and_level,
}
import ./page_tests/helpers/steps {
  drag, open_page, settle, skip, touched_at, wait_for_day, wait_for_spring,
}

with test_tabs

test "the days pass unless it's paused, and go on after the GPU is lost" {
  set_time_limit(20m)
  tab = open_page("/", :for_picture)
  expect tab.texts(css(".day")) == ["Day 1 of 64"]
  expect tab.texts(css(".tally dt"))
    == ["In the huddle", "Walking around", "Too hot", "Average fat", "A lone bird's fat"]
  expect figure(tab, ".tally", "Average fat") == "17.0 kg"
  expect figure(tab, ".tally", "A lone bird's fat") == "16.9 kg"
  tab.click("Pause")
  skip(tab, 9s)
  expect tab.texts(css(".day")) == ["Day 1 of 64"]
  tab.click("Play")
  skip(tab, 9s)
  tab.lose_gpu(missing_for: 1s)
  wait(3s)
  expect tab.texts(css(".day")) == ["Day 2 of 64"]
  expect mean(strip(tab, 290.0, 232.0), brightness)
    < 70
    < mean(strip(tab, 440.0, 200.0), brightness)
}

test "the address sets the colony and the day, unless it asks for too much or too little" {
  (query, fathers, day) = each(
    ("fathers=6000&day=64", 6000, 64),
    ("fathers=6001&day=65", 2400, 1),
    ("fathers=0&day=0", 2400, 1),
    ("day=x&fathers=7", 7, 1),
  )
  report = Report.of(first_world("http://127.0.0.1/?{query}").winter())
  expect report.standing == fathers and report.day == day
}

test "a pinch zooms in, and leaves the wind alone" {
  set_time_limit(20m)
  tab = open_page("/?fathers=1", :for_picture)
  tab.click("Pause")
  expect not has_black(tab, 231.0, 198.0)
  tab.set_gpu_drawing(false)
  tab.finger_down(css("canvas"), 225.0, 175.0, finger: 1)
  tab.finger_down(css("canvas"), 255.0, 175.0, finger: 2)
  for k in 1..=19 {
    tab.finger_move(css("canvas"), 225.0 - F64(k) * 5.0, 175.0, finger: 1)
    tab.finger_move(css("canvas"), 255.0 + F64(k) * 5.0, 175.0, finger: 2)
  }

  expect tab.count(css(".wind-arrow")) == 0
  tab.finger_up(finger: 1)
  tab.finger_up(finger: 2)
  skip(tab, 2s)

  // His flipper now reaches down to where there was only snow.
  expect has_black(tab, 231.0, 198.0)
}

test "the gale goes on when one finger of a pinch lifts before the other" {
  set_time_limit(20m)
  tab = open_page("/?fathers=1", :for_picture)
  tab.set_gpu_drawing(false)
  tab.finger_down(css("canvas"), 225.0, 175.0, finger: 1)
  tab.finger_down(css("canvas"), 255.0, 175.0, finger: 2)
  tab.finger_move(css("canvas"), 300.0, 175.0, finger: 2)
  tab.finger_up(finger: 1)
  tab.finger_move(css("canvas"), 302.0, 175.0, finger: 2)
  tab.finger_up(finger: 2)
  wait(2s)
  expect tab.texts(css(".wind b"))[0].starts_with("Gale")
}

// In each turn a finger lands or lifts, and then all that are down slide a little.
fn expect_only_a_lone_finger_to_blow(tab: BrowserTab, turns: [Int]) {
  var down = Set<Int>(), has_pinched = false
  for turn, finger in turns {
    y = 20.0 + F64(turn) * 20.0
    if down.has(finger) {
      tab.finger_up(finger: finger)
      down.swap_remove(finger)
    } else {
      tab.finger_down(css("canvas"), F64(finger) * 50.0, y, finger: finger)
      down.add(finger)
    }

    has_pinched = down.size > 1 or (has_pinched and down.size == 1)
    for held in down {
      tab.finger_move(css("canvas"), F64(held) * 50.0, y + 20.0, finger: held)
    }

    expect (tab.count(css(".wind-arrow")) == 1) == (down.size == 1 and not has_pinched)
  }

  for held in down { tab.finger_up(finger: held) }
}

test "fingers work the tool just when there has been only one since the screen was clear" {
  set_time_limit(20m)
  tab = open_tab("/")

  // These are all the orders of four turns, with the fingers numbered as they first land.
  for order in 0..27 {
    turns = [27, 9, 3, 1].map(place => order / place % 3 + 1)
    if turns.first_where(finger => finger != 1) == 3 { continue }
    expect_only_a_lone_finger_to_blow(tab, turns)
  }
}

test "the help lists the keys, and everything fits on a phone" {
  set_time_limit(20m)
  tab = open_page("/?fathers=1", :for_picture)
  tab.set_gpu_drawing(false)
  tab.resize(390, 800)
  toolbar = tab.bounding_box(css(".toolbar"))
  expect toolbar.x >= 0.0 and toolbar.height < 60.0
  expect not tab.bounding_box(css("h1")).overlaps(tab.bounding_box(css(".wind")))
  tab.click("Help")
  expect tab.has_text(css("dialog"), "Follow a walker")
  expect tab.has_text(css("dialog"), "Put the ice back")
  expect tab.has_text(css("dialog"), "In a storm winter")
  expect tab.has_text(css("dialog"), "can drift onto an old ridge, so it's wise to level")
  expect tab.has_text(css("dialog"), "Your wind bites even in the thaw")
  tab.click("Close")
  expect tab.count(css("dialog")) == 0
}

test "the help opens at its top, in any window" {
  set_time_limit(20m)
  (width, height) = each((320, 568), (800, 360), (1366, 650), (1920, 1080))
  tab = open_tab("/")
  tab.resize(width, height)
  tab.press("?")
  expect tab.bounding_box(css("dialog h2")).y >= tab.bounding_box(css("dialog")).y
}

test "a browser with no GPU is told so" {
  tab = open_tab("/")
  expect tab.is_visible("This page needs WebGPU.")
}

test "the address asks for a storm winter, with any colony and day" {
  (query, kind) = each(
    ("storms=1", Kind.stormy),
    ("storms=0", :ordinary),
    ("storms=x", :ordinary),
    ("", :ordinary),
  )
  report = Report.of(first_world("http://127.0.0.1/?fathers=600&day=45&{query}").winter())
  expect (report.kind, report.standing, report.day) == (kind, 600, 45)
}

test "a storm winter that's been touched fits a phone, and so does its ending with its chart" {
  set_time_limit(20m)
  tab = open_page("/?storms=1&fathers=20&day=36", :for_panels)
  tab.press("r")
  settle()
  expect tab.texts(css(".storm")) == ["Storm from the northeast in 2 days"]
  always_there: List<Text> = [css("h1"), css(".day"), css(".kind"), css(".wind"), css(".toolbar")]
  for (width, height) in [(360, 640), (800, 360), (1110, 700), (390, 800)] {
    tab.resize(width, height)
    expect_to_fit(tab, width, height, always_there + [css(".storm"), css(".hint"), css(".tally")])
    expect tab.bounding_box(css(".toolbar")).height < 60.0
  }

  wait_for_spring(tab)
  expect tab.texts(css(".chart .days span")) == ["Day 36", "Average fat", "Day 64"]
  expect tab.texts(css(".chart figcaption span")) == ["Your winter", "Left alone", "Storms"]

  // The storms begin two and twelve days in, of twenty-nine.
  expect tab.attribute(css(".chart svg"), "viewBox")?.starts_with("0 0 29 ") == true
  expect tab.count(css(".chart rect")) == 2
  expect tab.count(css(".chart rect[width='5']:is([x='2'], [x='12'])")) == 2

  buttons: List<Text> = [css(".spring button.primary"), css(".spring button:not(.primary)")]
  expect_to_fit(tab, 390, 800, always_there + buttons + [css(".chart"), css(".comparison")])
  for (width, height) in [(390, 800), (360, 640), (800, 360), (1280, 720), (1330, 720)] {
    tab.resize(width, height)
    expect_to_fit(tab, width, height, always_there + buttons)
    expect_to_fit(tab, width, height, always_there + [css(".spring")])

    // The chick that the camera goes to is in the middle, and 55% to 60% of the way down.
    ending = tab.bounding_box(css(".spring"))
    expect ending.y + ending.height < F64(height) * 0.55
      or ending.x + ending.width < F64(width) * 0.47
  }
}

// Where the kind's label begins in each of these windows. It has to be clear of the panel below.
fn label_places(tab: BrowserTab, panel: Text) -> List<(F64, F64)> {
  var places = List<(F64, F64)>()
  for (width, height) in [(320, 568), (360, 640), (412, 915), (441, 800), (1100, 690), (390, 800)] {
    tab.resize(width, height)
    label = tab.bounding_box(css(".kind"))
    expect label.y + label.height + 6.0 <= tab.bounding_box(panel).y
    places.push((label.x, label.y))
  }

  places
}

test "either kind's label stays in one place all winter, with clear space under it" {
  set_time_limit(20m)
  query = each("storms=1", "storms=0")
  tab = open_page("/?{query}&day=9", :for_panels)
  on_day_9 = label_places(tab, css(".tally"))
  wait_for_day(tab, 10)
  expect label_places(tab, css(".tally")) == on_day_9
  raise_and_level(tab)
  expect tab.bounding_box(css(".toolbar")).height < 60.0

  tab.visit("/?{query}&day=64")
  wait(1s)
  expect label_places(tab, css(".tally")) == on_day_9
  wait_for_spring(tab)
  expect label_places(tab, css(".spring")) == on_day_9
}

test "on a laptop the ending's chart is tall, and the buttons, the toolbar and the chick all show" {
  set_time_limit(20m)
  tab = open_page("/?storms=1&day=52", :for_panels)
  tab.press("r")
  wait_for_spring(tab)
  for (width, height) in [(900, 540), (1100, 700), (1366, 650), (1920, 1080), (1100, 690)] {
    tab.resize(width, height)
    expect tab.bounding_box(css(".chart svg")).height >= 100.0
    expect_to_fit(tab, width, height, [css(".kind"), css(".spring"), css(".toolbar")])

    // Buttons that had to be scrolled to would stick to the bottom, over the chart's legend.
    expect_to_fit(tab, width, height, [css(".chart"), css(".spring footer")])
    ending = tab.bounding_box(css(".spring"))
    expect ending.x + ending.width < F64(width) * 0.47
  }

  // The chick's black cap shows against the belly of the father who's in the middle.
  skip(tab, 10s)
  expect brightness(tab.color_at(css("canvas"), 549.0, 363.0)) < 70
  expect brightness(tab.color_at(css("canvas"), 549.0, 335.0)) > 170
}

// Two fingers spread from `gap` pixels apart to 70 more. A test's browser forgets its zoom as they
// lift, so this looks before they do.
fn expect_a_pinch_to_keep_the_size(tab: BrowserTab, x: F64, y: F64, gap: F64) {
  before = tab.bounding_box(css("canvas"))
  (target, across, down) = touched_at(tab, x, y)
  tab.finger_down(target, across - gap / 2.0, down, finger: 1)
  tab.finger_down(target, across + gap / 2.0, down, finger: 2)
  tab.finger_move(target, across - gap / 2.0 - 35.0, down, finger: 1)
  tab.finger_move(target, across + gap / 2.0 + 35.0, down, finger: 2)
  expect tab.bounding_box(css("canvas")) == before
  for finger in [1, 2] { tab.finger_up(finger: finger) }
}

test "a pinch on the ending or on Help leaves the toolbar on the screen, and a finger scrolls them" {
  set_time_limit(20m)
  panel = each(".spring", "dialog")
  tab = open_page("/?fathers=20&day=64", :for_fingers)
  tab.press("r")
  wait_for_spring(tab)
  if panel == "dialog" { tab.tap("Help") }
  chart = tab.bounding_box(css(".chart svg"))
  (x, y) = (chart.x + chart.width / 2.0, chart.y + chart.height / 2.0)
  expect_a_pinch_to_keep_the_size(tab, x, y, 100.0)

  // The ending only has anything to scroll on a shorter phone.
  tab.resize(390, 560)
  top = tab.bounding_box(css("{panel} h2")).y
  (target, across, down) = touched_at(tab, x, 200.0)
  tab.finger_down(target, across, down)
  tab.finger_move(target, across, down - 80.0)
  tab.finger_up()
  expect tab.bounding_box(css("{panel} h2")).y < top - 10.0

  tab.resize(390, 664)
  if panel == "dialog" { tab.tap("Close") }
  tab.tap("Begin another winter")
  expect day_and_kind(tab) == ["Day 1 of 64", "Ordinary winter"]
  expect_to_fit(tab, 390, 664, [css(".day"), css(".wind"), css(".toolbar")])
}

// Each row is tried with both fingers near the middle, and with them far enough apart to be on
// different things.
test "no pinch magnifies the page, wherever it is and whatever is showing" {
  set_time_limit(20m)
  showing = each("the tally", "a father", "the question", "Help", "the ending")
  tab = open_page("/?fathers=1&day={if showing == "the ending" { 64 } else { 1 }}", :for_fingers)
  match showing {
    "a father" => tab.press("f")
    "the question" => tab.tap("Begin a storm winter")
    "Help" => tab.tap("Help")
    "the ending" => wait_for_spring(tab)
    else => {}
  }

  settle()
  for y in [8.0, 120.0, 190.0, 260.0, 330.0, 390.0, 520.0, 632.0] {
    for gap in [40.0, 300.0] { expect_a_pinch_to_keep_the_size(tab, 195.0, y, gap) }
  }
}

// The second click is on whatever is there by then. Frames come as often as on a real screen.
fn click_twice(tab: BrowserTab, button: Str, gap: Duration, by_finger: Bool = false) {
  tab.set_frame_rate(60)
  tab.hover(button)
  box = tab.bounding_box(button)
  for pause in [gap, 0ms] {
    if by_finger {
      (target, x, y) = touched_at(tab, box.x + box.width / 2.0, box.y + box.height / 2.0)
      tab.finger_down(target, x, y)
      tab.finger_up()
    } else {
      tab.pointer_down()
      tab.pointer_up()
    }

    wait(pause)
  }

  tab.set_frame_rate(4)
}

test "at the ending, a double click on the storm button begins one storm winter" {
  set_time_limit(20m)
  tab = open_page("/?fathers=20&day=64", :for_panels)
  wait_for_spring(tab)
  click_twice(tab, "Begin a storm winter", each(50ms, 180ms, 300ms))
  expect day_and_kind(tab) == ["Day 1 of 64", "Storm winter"] and tab.count(css("dialog")) == 0

  // It's the second winter.
  tab.click("Hurry")
  wait_for_day(tab, 6)
  expect tab.texts(css(".storm")) == ["Storm from the northeast in 2 days"]
}

test "a double click on the eraser levels the ice, and one a second later puts it back" {
  set_time_limit(20m)
  tab = open_page("/?fathers=20", :for_panels)
  tab.press("r")
  expect_ice_button(tab, "Level the ice")
  for gap in [50ms, 150ms, 300ms] {
    for (before, after) in [
      ("Level the ice", "Put the ice back"), ("Put the ice back", "Level the ice"),
    ] {
      click_twice(tab, before, gap)
      wait(400ms)
      expect_ice_button(tab, after)
    }
  }
}

// The panels change five times a second, so these gaps fall on both sides of a change.
test "in any state, by mouse or finger, a double click does just what its button said before it" {
  set_time_limit(20m)
  by_finger = each(false, true)
  tab = open_page("/", :for_fingers)
  for step in 0..6 {
    gap = 50ms + 50ms * step
    (kind, other, invitation) = if step % 2 == 0 {
      ("storms=0", "Storm winter", "Begin a storm winter")
    } else {
      ("storms=1", "Ordinary winter", "Begin an ordinary winter")
    }

    tab.visit("/?fathers=1&day=64&{kind}")
    wait(1s)
    click_twice(tab, invitation, gap, by_finger: by_finger)
    expect tab.has_text(css("dialog"), "{invitation}?")
    tab.click("Cancel")
    tab.press("r")
    expect day_and_kind(tab)[0] == "Day 64 of 64" and tab.count(css("dialog")) == 0

    click_twice(tab, "Level the ice", gap, by_finger: by_finger)
    expect_ice_button(tab, "Put the ice back")
    click_twice(tab, "Put the ice back", gap, by_finger: by_finger)
    expect_ice_button(tab, "Level the ice")

    wait_for_spring(tab)
    click_twice(tab, invitation, gap, by_finger: by_finger)
    expect day_and_kind(tab) == ["Day 1 of 64", other] and tab.count(css("dialog")) == 0
  }
}

test "clicks that are a second apart both count, and so do quick ones on different buttons" {
  set_time_limit(20m)
  tab = open_page("/?fathers=20&day=64", :for_panels)
  tab.press("r")
  wait_for_spring(tab)
  click_twice(tab, "Level the ice", 1s)
  expect_ice_button(tab, "Level the ice")
  tab.click("Level the ice")
  click_twice(tab, "Begin a storm winter", 1s)
  expect tab.has_text(css("dialog"), "Begin an ordinary winter?")
}

fn lit_pace(tab: BrowserTab) -> Text {
  tab.name_of(css("[aria-label='Pace'] [aria-pressed='true']"))
}

test "P pauses a hurry, and then plays on at the usual pace" {
  set_time_limit(20m)
  tab = open_page("/?fathers=20", :for_panels)
  tab.click("Hurry")
  expect lit_pace(tab) == "Hurry"
  tab.press("p")
  expect lit_pace(tab) == "Pause"
  tab.press("p")
  expect lit_pace(tab) == "Play"
}

test "a tool's hint shows for about 25 seconds, or until the tool is used" {
  set_time_limit(20m)
  tab = open_page("/?fathers=20", :for_panels)

  // The page has been open for a second already.
  wait(22s)
  expect tab.texts(css(".hint"))
    == ["Drag to swing the wind. A longer drag blows harder. Tap a bird to follow him."]
  wait(4s)
  expect tab.count(css(".hint")) == 0
  tab.press("l")
  expect tab.texts(css(".hint")) == ["Drag to look around, and scroll or pinch to zoom."]
  drag(tab, (100.0, 400.0), (200.0, 450.0))
  expect tab.count(css(".hint")) == 0
}

test "quick presses of Enter on the eraser count once, but U counts just after a click" {
  set_time_limit(20m)
  presses_u = each(true, false)
  tab = open_page("/?fathers=20", :for_panels)
  tab.set_frame_rate(60)
  tab.press("r")
  wait(1s)
  tab.click("Level the ice")
  wait(1s)
  for pause in [300ms, 300ms, 300ms, 1s] {
    tab.press("enter")
    wait(pause)
  }

  expect tab.attribute(css(ice_button), "aria-label") == "Level the ice"
  tab.click("Level the ice")
  wait(100ms)

  // The run without U shows that the click counted.
  if presses_u { tab.press("u") }
  expect_ice_button(tab, if presses_u { "Level the ice" } else { "Put the ice back" })
}
