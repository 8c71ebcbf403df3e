// Where the panels, the toolbar and Help are, in windows of many sizes.
import test_tabs { BrowserTab, css, open_tab, wait }
import ./helpers/pixels { brightness }
import ./helpers/reading { expect_to_fit, raise_and_level }
import ./helpers/steps { open_page, settle, skip, wait_for_day, wait_for_spring }

with test_tabs

test "the help lists the keys, and everything fits on a phone" {
  set_time_limit(20m)
  tab = open_page("/?fathers=1", :for_picture)
  tab.set_gpu_drawing(false)
  tab.resize(390, 800)
  toolbar = tab.bounding_box(css(".toolbar"))
  expect toolbar.x >= 0.0 and toolbar.height < 60.0
  expect not tab.bounding_box(css("h1")).overlaps(tab.bounding_box(css(".wind")))
  tab.click("Help")
  expect tab.has_text(css("dialog"), "Follow a walker")
  expect tab.has_text(css("dialog"), "Put the ice back")
  expect tab.has_text(css("dialog"), "In a storm winter")
  expect tab.has_text(css("dialog"), "can drift onto an old ridge, so it's wise to level")
  expect tab.has_text(css("dialog"), "Your wind bites even in the thaw")
  tab.click("Close")
  expect tab.count(css("dialog")) == 0
}

test "the help opens at its top, in any window" {
  set_time_limit(20m)
  (width, height) = each((320, 568), (800, 360), (1366, 650), (1920, 1080))
  tab = open_tab("/")
  tab.resize(width, height)
  tab.press("?")
  expect tab.bounding_box(css("dialog h2")).y >= tab.bounding_box(css("dialog")).y
}

test "a storm winter that's been touched fits a phone, and so does its ending with its chart" {
  set_time_limit(20m)
  tab = open_page("/?storms=1&fathers=20&day=36", :for_panels)
  tab.press("r")
  settle()
  expect tab.texts(css(".storm")) == ["Storm from the northeast in 2 days"]
  always_there: List<Text> = [css("h1"), css(".day"), css(".kind"), css(".wind"), css(".toolbar")]
  for (width, height) in [(360, 640), (800, 360), (1110, 700), (390, 800)] {
    tab.resize(width, height)
    expect_to_fit(tab, width, height, always_there + [css(".storm"), css(".hint"), css(".tally")])
    expect tab.bounding_box(css(".toolbar")).height < 60.0
  }

  wait_for_spring(tab)
  expect tab.texts(css(".chart .days span")) == ["Day 36", "Average fat", "Day 64"]
  expect tab.texts(css(".chart figcaption span")) == ["Your winter", "Left alone", "Storms"]

  // The storms begin two and twelve days in, of twenty-nine.
  expect tab.attribute(css(".chart svg"), "viewBox")?.starts_with("0 0 29 ") == true
  expect tab.count(css(".chart rect")) == 2
  expect tab.count(css(".chart rect[width='5']:is([x='2'], [x='12'])")) == 2

  buttons: List<Text> = [css(".spring button.primary"), css(".spring button:not(.primary)")]
  expect_to_fit(tab, 390, 800, always_there + buttons + [css(".chart"), css(".comparison")])
  for (width, height) in [(390, 800), (360, 640), (800, 360), (1280, 720), (1330, 720)] {
    tab.resize(width, height)
    expect_to_fit(tab, width, height, always_there + buttons)
    expect_to_fit(tab, width, height, always_there + [css(".spring")])

    // The chick that the camera goes to is in the middle, and 55% to 60% of the way down.
    ending = tab.bounding_box(css(".spring"))
    expect ending.y + ending.height < F64(height) * 0.55
      or ending.x + ending.width < F64(width) * 0.47
  }
}

// Where the kind's label begins in each of these windows. It has to be clear of the panel below.
fn label_places(tab: BrowserTab, panel: Text) -> List<(F64, F64)> {
  var places = List<(F64, F64)>()
  for (width, height) in [(320, 568), (360, 640), (412, 915), (441, 800), (1100, 690), (390, 800)] {
    tab.resize(width, height)
    label = tab.bounding_box(css(".kind"))
    expect label.y + label.height + 6.0 <= tab.bounding_box(panel).y
    places.push((label.x, label.y))
  }

  places
}

test "either kind's label stays in one place all winter, with clear space under it" {
  set_time_limit(20m)
  query = each("storms=1", "storms=0")
  tab = open_page("/?{query}&day=9", :for_panels)
  on_day_9 = label_places(tab, css(".tally"))
  wait_for_day(tab, 10)
  expect label_places(tab, css(".tally")) == on_day_9
  raise_and_level(tab)
  expect tab.bounding_box(css(".toolbar")).height < 60.0

  tab.visit("/?{query}&day=64")
  wait(1s)
  expect label_places(tab, css(".tally")) == on_day_9
  wait_for_spring(tab)
  expect label_places(tab, css(".spring")) == on_day_9
}

test "on a laptop the ending's chart is tall, and the buttons, the toolbar and the chick all show" {
  set_time_limit(20m)
  tab = open_page("/?storms=1&day=52", :for_panels)
  tab.press("r")
  wait_for_spring(tab)
  for (width, height) in [(900, 540), (1100, 700), (1366, 650), (1920, 1080), (1100, 690)] {
    tab.resize(width, height)
    expect tab.bounding_box(css(".chart svg")).height >= 100.0
    expect_to_fit(tab, width, height, [css(".kind"), css(".spring"), css(".toolbar")])

    // Buttons that had to be scrolled to would stick to the bottom, over the chart's legend.
    expect_to_fit(tab, width, height, [css(".chart"), css(".spring footer")])
    ending = tab.bounding_box(css(".spring"))
    expect ending.x + ending.width < F64(width) * 0.47
  }

  // The chick's black cap shows against the belly of the father who's in the middle.
  skip(tab, 10s)
  expect brightness(tab.color_at(css("canvas"), 549.0, 363.0)) < 70
  expect brightness(tab.color_at(css("canvas"), 549.0, 335.0)) > 170
}
