// The pace that's lit, and the tools' hints.
import test_tabs { BrowserTab, css, wait }
import ./helpers/steps { drag, open_page }

with test_tabs

fn lit_pace(tab: BrowserTab) -> Text {
  tab.name_of(css("[aria-label='Pace'] [aria-pressed='true']"))
}

test "P pauses a hurry, and then plays on at the usual pace" {
  set_time_limit(20m)
  tab = open_page("/?fathers=20", :for_panels)
  tab.click("Hurry")
  expect lit_pace(tab) == "Hurry"
  tab.press("p")
  expect lit_pace(tab) == "Pause"
  tab.press("p")
  expect lit_pace(tab) == "Play"
}

test "a tool's hint shows for about 25 seconds, or until the tool is used" {
  set_time_limit(20m)
  tab = open_page("/?fathers=20", :for_panels)

  // The page has been open for a second already.
  wait(22s)
  expect tab.texts(css(".hint"))
    == ["Drag to swing the wind. A longer drag blows harder. Tap a bird to follow him."]
  wait(4s)
  expect tab.count(css(".hint")) == 0
  tab.press("l")
  expect tab.texts(css(".hint")) == ["Drag to look around, and scroll or pinch to zoom."]
  drag(tab, (100.0, 400.0), (200.0, 450.0))
  expect tab.count(css(".hint")) == 0
}
