// The figures in the tally and in the ending.
import test_tabs { BrowserTab, css, wait }
import ./helpers/reading { Pair, birds, compared, day_and_kind, figure }
import ./helpers/steps { drag, open_page, settle, skip, wait_for_day, wait_for_spring }

with test_tabs

test "the panel shows two thirds of a small colony still huddled in its second week" {
  set_time_limit(20m)
  tab = open_page("/?fathers=300", :for_picture)
  skip(tab, 72s)
  (standing, walking) = (birds(tab, "In the huddle"), birds(tab, "Walking around"))
  expect tab.texts(css(".day")) == ["Day 10 of 64"] and standing >= 190 and 0 < walking <= 100
}

test "the tally and the ending tell of a colony that has starved" {
  set_time_limit(20m)
  tab = open_page("/?fathers=1&storms=1", :for_panels)
  wait_for_day(tab, 50)
  expect tab.texts(css(".tally dt")) == [
    "In the huddle", "Walking around", "Too hot", "Out of fat", "Average fat", "A lone bird's fat",
  ]
  expect ["In the huddle", "Walking around", "Too hot"].all(label => birds(tab, label) == 0)
  expect birds(tab, "Out of fat") == 1 and figure(tab, ".tally", "Average fat") == "0.0 kg"
  expect figure(tab, ".tally", "A lone bird's fat") == "gone on day 29"
  wait_for_spring(tab)
  expect tab.texts(css(".spring p")) == ["You left this winter alone", "0 of 1 egg hatched."]
}

test "the tally shows the winter left alone from the first touch, and not for looking or hurrying" {
  set_time_limit(20m)
  tab = open_page("/?storms=1&fathers=1&day=8", :for_panels)
  for label in ["Hurry", "Pause", "Play", "Heat camera", "Look", "Show the huddle"] {
    tab.click(label)
  }

  drag(tab, (100.0, 400.0), (200.0, 450.0))
  for key in ["z", "f", "escape", "p"] { tab.press(key) }
  settle()
  fat = figure(tab, ".tally", "Average fat")
  expect tab.count(css(".comparison")) == 0
  tab.press("r")
  settle()
  expect tab.texts(css(".tally th")) == ["Yours", "Left alone", "Out of fat", "Average fat"]
  expect tab.texts(css(".tally dt"))
    == ["In the huddle", "Walking around", "Too hot", "A lone bird's fat"]
  expect compared(tab, ".tally", "Out of fat") == Pair { yours: "0", left_alone: "0" }
  expect compared(tab, ".tally", "Average fat") == Pair { yours: fat, left_alone: fat }

  // The ridge keeps him going for longer.
  tab.click("Hurry")
  while compared(tab, ".tally", "Out of fat").left_alone == "0" { wait(1s) }
  expect compared(tab, ".tally", "Out of fat").yours == "0"
  later = compared(tab, ".tally", "Average fat")
  expect later.yours != "0.0 kg" and later.left_alone == "0.0 kg"
}

test "the ending compares both winters, and the winter can be tried again" {
  set_time_limit(20m)
  tab = open_page("/?storms=1&fathers=20&day=52", :for_panels)
  tab.press("r")
  wait_for_spring(tab)
  expect tab.texts(css(".spring p")) == ["You saved none and lost none", "20 of 20 eggs hatched."]
  expect tab.texts(css(".spring th")) == ["Yours", "Left alone", "Eggs hatched", "Average fat"]
  expect compared(tab, ".spring", "Eggs hatched") == Pair { yours: "20", left_alone: "20" }
  fat = compared(tab, ".spring", "Average fat")
  expect fat.yours > fat.left_alone
  line_left_alone = tab.attribute(css("polyline.left-alone"), "points")
  expect tab.attribute(css("polyline.yours"), "points") != line_left_alone

  tab.click("Try this winter again")
  expect day_and_kind(tab) == ["Day 52 of 64", "Storm winter"] and tab.is_disabled("Level the ice")
  wait_for_spring(tab)
  for key in ["r", "up"] { tab.press(key) }
  wait(1s)
  expect tab.texts(css(".verdict, .spring dd")) == ["You left this winter alone", fat.left_alone]
  expect tab.count(css(".comparison")) == 0
  expect tab.texts(css(".chart figcaption span")) == ["Left alone", "Storms"]
  expect tab.count(css(".chart polyline")) == 1
  expect tab.attribute(css("polyline.left-alone"), "points") == line_left_alone
  tab.click("Begin another winter")
  expect day_and_kind(tab) == ["Day 1 of 64", "Storm winter"]
}

data Progress { day: Text, average_fat: Text }

fn progress(tab: BrowserTab) -> Progress {
  settle()
  average_fat = if tab.count(css(".comparison")) == 0 {
    figure(tab, ".tally", "Average fat")
  } else {
    compared(tab, ".tally", "Average fat").yours
  }

  Progress { day: tab.texts(css(".day"))[0], average_fat }
}

test "no button, key or drag gives fat back or turns back the days, but those that begin a winter" {
  set_time_limit(20m)
  tab = open_page("/?fathers=20&day=30", :for_picture)
  tab.set_gpu_drawing(false)
  fresh = progress(tab)
  wait(10s)
  tab.click("Pause")
  paused = progress(tab)
  expect paused.day == "Day 31 of 64" and paused.average_fat < fresh.average_fat

  for tool in ["Wind", "Ice", "Look"] {
    tab.click(tool)
    drag(tab, (390.0, 140.0), (460.0, 140.0))
    expect progress(tab) == paused
  }

  for label in [
    "Level the ice",
    "Put the ice back",
    "Heat camera",
    "Show the huddle",
    "Help",
    "Close",
    "Begin a storm winter",
    "Cancel",
  ] {
    tab.click(label)
    expect progress(tab) == paused
  }

  for key in [
    "left", "right", "up", "down", "w", "i", "l", "z", "x", "h", "n", "f", "r", "u", "b",
    "shift+left",
  ] {
    tab.press(key)
    tab.press("escape")
    expect progress(tab) == paused
  }

  tab.press("shift+n")
  expect progress(tab).day == "Day 1 of 64"
}
