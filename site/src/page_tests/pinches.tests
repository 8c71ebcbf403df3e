// Two fingers on the snow zoom the camera, and nowhere do they magnify the page.
import test_tabs { BrowserTab, css, open_tab, wait }
import ./helpers/pixels { has_black }
import ./helpers/reading { day_and_kind, expect_to_fit }
import ./helpers/steps { open_page, settle, skip, touched_at, wait_for_spring }

with test_tabs

// ## On the snow

test "a pinch zooms in, and leaves the wind alone" {
  set_time_limit(20m)
  tab = open_page("/?fathers=1", :for_picture)
  tab.click("Pause")
  expect not has_black(tab, 231.0, 198.0)
  tab.set_gpu_drawing(false)
  tab.finger_down(css("canvas"), 225.0, 175.0, finger: 1)
  tab.finger_down(css("canvas"), 255.0, 175.0, finger: 2)
  for k in 1..=19 {
    tab.finger_move(css("canvas"), 225.0 - F64(k) * 5.0, 175.0, finger: 1)
    tab.finger_move(css("canvas"), 255.0 + F64(k) * 5.0, 175.0, finger: 2)
  }

  expect tab.count(css(".wind-arrow")) == 0
  tab.finger_up(finger: 1)
  tab.finger_up(finger: 2)
  skip(tab, 2s)

  // His flipper now reaches down to where there was only snow.
  expect has_black(tab, 231.0, 198.0)
}

test "the gale goes on when one finger of a pinch lifts before the other" {
  set_time_limit(20m)
  tab = open_page("/?fathers=1", :for_picture)
  tab.set_gpu_drawing(false)
  tab.finger_down(css("canvas"), 225.0, 175.0, finger: 1)
  tab.finger_down(css("canvas"), 255.0, 175.0, finger: 2)
  tab.finger_move(css("canvas"), 300.0, 175.0, finger: 2)
  tab.finger_up(finger: 1)
  tab.finger_move(css("canvas"), 302.0, 175.0, finger: 2)
  tab.finger_up(finger: 2)
  wait(2s)
  expect tab.texts(css(".wind b"))[0].starts_with("Gale")
}

// In each turn a finger lands or lifts, and then all that are down slide a little.
fn expect_only_a_lone_finger_to_blow(tab: BrowserTab, turns: [Int]) {
  var down = Set<Int>(), has_pinched = false
  for turn, finger in turns {
    y = 20.0 + F64(turn) * 20.0
    if down.has(finger) {
      tab.finger_up(finger: finger)
      down.swap_remove(finger)
    } else {
      tab.finger_down(css("canvas"), F64(finger) * 50.0, y, finger: finger)
      down.add(finger)
    }

    has_pinched = down.size > 1 or (has_pinched and down.size == 1)
    for held in down {
      tab.finger_move(css("canvas"), F64(held) * 50.0, y + 20.0, finger: held)
    }

    expect (tab.count(css(".wind-arrow")) == 1) == (down.size == 1 and not has_pinched)
  }

  for held in down { tab.finger_up(finger: held) }
}

test "fingers work the tool just when there has been only one since the screen was clear" {
  set_time_limit(20m)
  tab = open_tab("/")

  // These are all the orders of four turns, with the fingers numbered as they first land.
  for order in 0..27 {
    turns = [27, 9, 3, 1].map(place => order / place % 3 + 1)
    if turns.first_where(finger => finger != 1) == 3 { continue }
    expect_only_a_lone_finger_to_blow(tab, turns)
  }
}

// ## On the panels

// Two fingers spread from `gap` pixels apart to 70 more. A test's browser forgets its zoom as they
// lift, so this looks before they do.
fn expect_a_pinch_to_keep_the_size(tab: BrowserTab, x: F64, y: F64, gap: F64) {
  before = tab.bounding_box(css("canvas"))
  (target, across, down) = touched_at(tab, x, y)
  tab.finger_down(target, across - gap / 2.0, down, finger: 1)
  tab.finger_down(target, across + gap / 2.0, down, finger: 2)
  tab.finger_move(target, across - gap / 2.0 - 35.0, down, finger: 1)
  tab.finger_move(target, across + gap / 2.0 + 35.0, down, finger: 2)
  expect tab.bounding_box(css("canvas")) == before
  for finger in [1, 2] { tab.finger_up(finger: finger) }
}

test "a pinch on the ending or on Help leaves the toolbar on the screen, and a finger scrolls them" {
  set_time_limit(20m)
  panel = each(".spring", "dialog")
  tab = open_page("/?fathers=20&day=64", :for_fingers)
  tab.press("r")
  wait_for_spring(tab)
  if panel == "dialog" { tab.tap("Help") }
  chart = tab.bounding_box(css(".chart svg"))
  (x, y) = (chart.x + chart.width / 2.0, chart.y + chart.height / 2.0)
  expect_a_pinch_to_keep_the_size(tab, x, y, 100.0)

  // The ending only has anything to scroll on a shorter phone.
  tab.resize(390, 560)
  top = tab.bounding_box(css("{panel} h2")).y
  (target, across, down) = touched_at(tab, x, 200.0)
  tab.finger_down(target, across, down)
  tab.finger_move(target, across, down - 80.0)
  tab.finger_up()
  expect tab.bounding_box(css("{panel} h2")).y < top - 10.0

  tab.resize(390, 664)
  if panel == "dialog" { tab.tap("Close") }
  tab.tap("Begin another winter")
  expect day_and_kind(tab) == ["Day 1 of 64", "Ordinary winter"]
  expect_to_fit(tab, 390, 664, [css(".day"), css(".wind"), css(".toolbar")])
}

// Each row is tried with both fingers near the middle, and with them far enough apart to be on
// different things.
test "no pinch magnifies the page, wherever it is and whatever is showing" {
  set_time_limit(20m)
  showing = each("the tally", "a father", "the question", "Help", "the ending")
  tab = open_page("/?fathers=1&day={if showing == "the ending" { 64 } else { 1 }}", :for_fingers)
  match showing {
    "a father" => tab.press("f")
    "the question" => tab.tap("Begin a storm winter")
    "Help" => tab.tap("Help")
    "the ending" => wait_for_spring(tab)
    else => {}
  }

  settle()
  for y in [8.0, 120.0, 190.0, 260.0, 330.0, 390.0, 520.0, 632.0] {
    for gap in [40.0, 300.0] { expect_a_pinch_to_keep_the_size(tab, 195.0, y, gap) }
  }
}
