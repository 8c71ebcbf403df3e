// Quick presses on the two buttons that a press turns into their opposites.
import test_tabs { BrowserTab, css, wait }
import ./helpers/reading { day_and_kind, expect_ice_button, ice_button }
import ./helpers/steps { open_page, touched_at, wait_for_day, wait_for_spring }

with test_tabs

// The second click is on whatever is there by then. Frames come as often as on a real screen.
fn click_twice(tab: BrowserTab, button: Str, gap: Duration, by_finger: Bool = false) {
  tab.set_frame_rate(60)
  tab.hover(button)
  box = tab.bounding_box(button)
  for pause in [gap, 0ms] {
    if by_finger {
      (target, x, y) = touched_at(tab, box.x + box.width / 2.0, box.y + box.height / 2.0)
      tab.finger_down(target, x, y)
      tab.finger_up()
    } else {
      tab.pointer_down()
      tab.pointer_up()
    }

    wait(pause)
  }

  tab.set_frame_rate(4)
}

test "at the ending, a double click on the storm button begins one storm winter" {
  set_time_limit(20m)
  tab = open_page("/?fathers=20&day=64", :for_panels)
  wait_for_spring(tab)
  click_twice(tab, "Begin a storm winter", each(50ms, 180ms, 300ms))
  expect day_and_kind(tab) == ["Day 1 of 64", "Storm winter"] and tab.count(css("dialog")) == 0

  // It's the second winter.
  tab.click("Hurry")
  wait_for_day(tab, 6)
  expect tab.texts(css(".storm")) == ["Storm from the northeast in 2 days"]
}

test "a double click on the eraser levels the ice, and one a second later puts it back" {
  set_time_limit(20m)
  tab = open_page("/?fathers=20", :for_panels)
  tab.press("r")
  expect_ice_button(tab, "Level the ice")
  for gap in [50ms, 150ms, 300ms] {
    for (before, after) in [
      ("Level the ice", "Put the ice back"), ("Put the ice back", "Level the ice"),
    ] {
      click_twice(tab, before, gap)
      wait(400ms)
      expect_ice_button(tab, after)
    }
  }
}

// The panels change five times a second, so these gaps fall on both sides of a change.
test "in any state, by mouse or finger, a double click does just what its button said before it" {
  set_time_limit(20m)
  by_finger = each(false, true)
  tab = open_page("/", :for_fingers)
  for step in 0..6 {
    gap = 50ms + 50ms * step
    (kind, other, invitation) = if step % 2 == 0 {
      ("storms=0", "Storm winter", "Begin a storm winter")
    } else {
      ("storms=1", "Ordinary winter", "Begin an ordinary winter")
    }

    tab.visit("/?fathers=1&day=64&{kind}")
    wait(1s)
    click_twice(tab, invitation, gap, by_finger: by_finger)
    expect tab.has_text(css("dialog"), "{invitation}?")
    tab.click("Cancel")
    tab.press("r")
    expect day_and_kind(tab)[0] == "Day 64 of 64" and tab.count(css("dialog")) == 0

    click_twice(tab, "Level the ice", gap, by_finger: by_finger)
    expect_ice_button(tab, "Put the ice back")
    click_twice(tab, "Put the ice back", gap, by_finger: by_finger)
    expect_ice_button(tab, "Level the ice")

    wait_for_spring(tab)
    click_twice(tab, invitation, gap, by_finger: by_finger)
    expect day_and_kind(tab) == ["Day 1 of 64", other] and tab.count(css("dialog")) == 0
  }
}

test "clicks that are a second apart both count, and so do quick ones on different buttons" {
  set_time_limit(20m)
  tab = open_page("/?fathers=20&day=64", :for_panels)
  tab.press("r")
  wait_for_spring(tab)
  click_twice(tab, "Level the ice", 1s)
  expect_ice_button(tab, "Level the ice")
  tab.click("Level the ice")
  click_twice(tab, "Begin a storm winter", 1s)
  expect tab.has_text(css("dialog"), "Begin an ordinary winter?")
}

test "quick presses of Enter on the eraser count once, but U counts just after a click" {
  set_time_limit(20m)
  presses_u = each(true, false)
  tab = open_page("/?fathers=20", :for_panels)
  tab.set_frame_rate(60)
  tab.press("r")
  wait(1s)
  tab.click("Level the ice")
  wait(1s)
  for pause in [300ms, 300ms, 300ms, 1s] {
    tab.press("enter")
    wait(pause)
  }

  expect tab.attribute(css(ice_button), "aria-label") == "Level the ice"
  tab.click("Level the ice")
  wait(100ms)

  // The run without U shows that the click counted.
  if presses_u { tab.press("u") }
  expect_ice_button(tab, if presses_u { "Level the ice" } else { "Put the ice back" })
}
