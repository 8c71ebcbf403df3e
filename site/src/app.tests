// How the page starts, from its address and with or without a GPU. Its other tests are in
// page_tests/, a subject to a file.
import test_tabs { css, open_tab, wait }
import ./page_tests/helpers/pixels { brightness, mean, strip }
import ./page_tests/helpers/reading { figure }
import ./page_tests/helpers/steps { open_page, skip }

with test_tabs

test "the address sets the colony and the day, unless it asks for too much or too little" {
  (query, fathers, day) = each(
    ("fathers=6000&day=64", 6000, 64),
    ("fathers=6001&day=65", 2400, 1),
    ("fathers=0&day=0", 2400, 1),
    ("day=x&fathers=7", 7, 1),
  )
  report = Report.of(first_world("http://127.0.0.1/?{query}").winter())
  expect report.standing == fathers and report.day == day
}

test "the address asks for a storm winter, with any colony and day" {
  (query, kind) = each(
    ("storms=1", Kind.stormy),
    ("storms=0", :ordinary),
    ("storms=x", :ordinary),
    ("", :ordinary),
  )
  report = Report.of(first_world("http://127.0.0.1/?fathers=600&day=45&{query}").winter())
  expect (report.kind, report.standing, report.day) == (kind, 600, 45)
}

test "a browser with no GPU is told so" {
  tab = open_tab("/")
  expect tab.is_visible("This page needs WebGPU.")
}

test "the days pass unless it's paused, and go on after the GPU is lost" {
  set_time_limit(20m)
  tab = open_page("/", :for_picture)
  expect tab.texts(css(".day")) == ["Day 1 of 64"]
  expect tab.texts(css(".tally dt"))
    == ["In the huddle", "Walking around", "Too hot", "Average fat", "A lone bird's fat"]
  expect figure(tab, ".tally", "Average fat") == "17.0 kg"
  expect figure(tab, ".tally", "A lone bird's fat") == "16.9 kg"
  tab.click("Pause")
  skip(tab, 9s)
  expect tab.texts(css(".day")) == ["Day 1 of 64"]
  tab.click("Play")
  skip(tab, 9s)
  tab.lose_gpu(missing_for: 1s)
  wait(3s)
  expect tab.texts(css(".day")) == ["Day 2 of 64"]
  expect mean(strip(tab, 290.0, 232.0), brightness)
    < 70
    < mean(strip(tab, 440.0, 200.0), brightness)
}
