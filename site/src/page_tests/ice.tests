// Raising ridges, leveling them and putting them back.
import test_tabs { BrowserTab, css, role, wait }
import ./helpers/pixels { brightness, look_alike, mean, strip, veil }
import ./helpers/reading { expect_ice_button, ice_button, raise_and_level }
import ./helpers/steps {
  drag, open_page, settle, skip, wait_a_frame, wait_for_day, wait_for_spring,
}

with test_tabs

// Moves the huddle to the right of the window, so that what's west of it is clear of the tally.
fn look_west(tab: BrowserTab, tenths: Int) {
  for _ in 0..tenths { tab.press("shift+left") }
}

// How many of 24 pixels are as blue-green as ice. Much of a ridge is white with snow.
fn icy_pixels(tab: BrowserTab, x: F64, y: F64) -> Int {
  [y - 2.0, y, y + 2.0].sum(row => strip(tab, x, row).count(color => color.g - color.r > 25))
}

// ## Raising and leveling

test "a drag raises a ridge of blue ice, which can be leveled" {
  set_time_limit(20m)
  tab = open_page("/?fathers=100", :for_picture)
  expect tab.is_disabled("Level the ice")
  tab.click("Ice")
  expect tab.texts(css(".hint")) == ["Draw across the snow to raise a ridge of ice."]
  drag(tab, (390.0, 140.0), (460.0, 140.0))
  skip(tab, 1s)
  expect mean(strip(tab, 410.0, 136.0), color => color.g - color.r) > 25
  tab.click("Level the ice")
  wait_a_frame()
  expect mean(strip(tab, 410.0, 136.0), color => color.g - color.r) < 5
}

test "a ridge goes on from where it had got to if the camera moves, unless the pointer is let go" {
  set_time_limit(20m)
  lets_go = each(false, true)
  tab = open_page("/?fathers=1", :for_picture)
  tab.set_gpu_drawing(false)
  for key in ["p", "i"] { tab.press(key) }
  tab.point_at(css("canvas"), 420.0, 110.0)
  tab.pointer_down()
  tab.point_at(css("canvas"), 420.0, 140.0)
  if lets_go { tab.pointer_up() }

  // The end of the ridge goes about 95 pixels to the left.
  for _ in 0..2 { tab.press("shift+right") }
  wait(1s)
  if lets_go { tab.pointer_down() }
  tab.point_at(css("canvas"), 420.0, 170.0)
  tab.pointer_up()
  skip(tab, 1s)
  expect (icy_pixels(tab, 365.0, 137.0) > 0) == not lets_go
}

test "a ridge that's leveled during a pause leaves no mark" {
  set_time_limit(20m)
  tab = open_page("/?fathers=1", :for_picture)
  tab.click("Ice")
  for y in [194.0, 200.0, 206.0] { drag(tab, (380.0, y), (460.0, y)) }
  skip(tab, 1s)
  tab.click("Pause")
  tab.click("Level the ice")
  settle()
  expect mean(strip(tab, 410.0, 200.0), brightness) > 170
}

// ## Putting the ice back

test "the eraser's button, or U, puts the ice back, and it shows in a pause" {
  set_time_limit(20m)
  tab = open_page("/", :for_picture)
  tab.set_gpu_drawing(false)
  tab.click("Pause")
  tab.press("u")
  expect_ice_button(tab, "Level the ice", is_disabled: true)
  expect tab.count(css(".comparison")) == 0
  eraser = tab.attribute(css("{ice_button} path:first-child"), "d")
  place = tab.bounding_box("Level the ice")

  raise_and_level(tab)
  look_west(tab, 5)
  skip(tab, 2s)
  expect icy_pixels(tab, 295.0, 160.0) == 0 and tab.bounding_box("Put the ice back") == place
  expect tab.attribute(css("{ice_button} path:first-child"), "d") != eraser
  tab.click("Put the ice back")
  skip(tab, 1s)
  expect_ice_button(tab, "Level the ice")
  expect icy_pixels(tab, 295.0, 160.0) >= 3
  ridge = strip(tab, 295.0, 160.0)
  tab.press("u")
  expect_ice_button(tab, "Level the ice")
  expect look_alike(ridge, strip(tab, 295.0, 160.0))

  tab.click("Level the ice")
  expect_ice_button(tab, "Put the ice back")
  tab.press("u")
  skip(tab, 1s)
  expect_ice_button(tab, "Level the ice")
  expect look_alike(ridge, strip(tab, 295.0, 160.0))
}

test "the eraser's button keeps the focus as it changes, and no tooltip keeps its old words" {
  set_time_limit(20m)
  tab = open_page("/?fathers=20", :for_panels)
  raise_and_level(tab)

  // A key makes the focus show on a button that was clicked, and so opens its tooltip.
  tab.press("u")
  expect_ice_button(tab, "Level the ice")
  expect tab.is_focused("Level the ice") and tab.texts(role(:tooltip)) != ["Put the ice back"]
  tab.press("enter")
  expect_ice_button(tab, "Put the ice back")
  for label in ["Pause", "Put the ice back"] { tab.hover(label) }
  wait(1s)
  expect tab.texts(role(:tooltip)) == ["Put the ice back"]
}

test "a ridge that's put back a day into a storm clears the air behind it" {
  set_time_limit(20m)
  tab = open_page("/?storms=1&day=26", :for_panels)
  tab.resize(480, 300)
  tab.press("r")
  look_west(tab, 6)
  wait_for_day(tab, 28)
  tab.click("Level the ice")
  wait_for_day(tab, 29)
  skip(tab, 0s)
  before = veil(tab, 345.0, 130.0)
  tab.press("u")
  skip(tab, 1s)
  expect veil(tab, 345.0, 130.0) + 25 < before
}

test "once all 4,000 blocks are back, the page says again that there are no more" {
  set_time_limit(20m)
  tab = open_page("/", :for_panels)
  for key in ["p", "x", "x", "x", "x", "i"] { tab.press(key) }
  wait(3s)
  for row in 0..12 {
    y = 560.0 + F64(row) * 8.0
    drag(tab, (100.0, y), (380.0, y))
  }

  no_more = "That's all the ice there is. Level it to raise more."
  expect_ice_button(tab, "Level the ice")
  expect tab.is_visible(no_more)
  tab.click("Level the ice")
  expect_ice_button(tab, "Put the ice back")
  expect not tab.is_visible(no_more)
  tab.click("Put the ice back")
  expect_ice_button(tab, "Level the ice")
  expect tab.is_visible(no_more)
}

test "the offer stands through wind, a zoom and a ridge in the sky, and ends with new ice" {
  set_time_limit(20m)
  tab = open_page("/", :for_picture)
  tab.set_gpu_drawing(false)
  tab.click("Pause")
  for key in ["r", "x"] { tab.press(key) }
  look_west(tab, 3)
  skip(tab, 2s)
  expect icy_pixels(tab, 255.0, 160.0) >= 3
  tab.set_gpu_drawing(false)
  tab.click("Level the ice")
  drag(tab, (400.0, 120.0), (300.0, 120.0))
  for key in ["z", "x", "i"] { tab.press(key) }
  drag(tab, (220.0, 20.0), (270.0, 20.0))
  expect_ice_button(tab, "Put the ice back")

  drag(tab, (420.0, 112.0), (460.0, 112.0))
  expect_ice_button(tab, "Level the ice")
  tab.press("u")
  skip(tab, 1s)
  expect icy_pixels(tab, 430.0, 109.0) >= 3 and icy_pixels(tab, 255.0, 160.0) == 0
  tab.click("Level the ice")
  expect_ice_button(tab, "Put the ice back")
  tab.press("u")
  skip(tab, 1s)
  expect icy_pixels(tab, 430.0, 109.0) >= 3 and icy_pixels(tab, 255.0, 160.0) == 0
}

test "the offer stands at the ending, and goes when any winter begins" {
  set_time_limit(20m)
  tab = open_page("/?day=64", :for_panels)
  raise_and_level(tab)
  wait_for_spring(tab)
  expect_ice_button(tab, "Put the ice back")
  tab.click(each("Try this winter again", "Begin another winter", "Begin a storm winter"))
  expect_ice_button(tab, "Level the ice", is_disabled: true)
  tab.press("u")
  expect_ice_button(tab, "Level the ice", is_disabled: true)
  expect tab.count(css(".spring, .comparison")) == 0
}
