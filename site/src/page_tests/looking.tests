// Moving the camera, and following a bird.
import test_tabs { css }
import ./helpers/pixels { has_black, mean, strip }
import ./helpers/reading { birds, figure }
import ./helpers/steps { drag, open_page, settle, skip }

with test_tabs

test "a bird throws a shadow away from the sun, and the wheel and the Look tool move the camera" {
  set_time_limit(20m)
  tab = open_page("/?fathers=1", :for_picture)
  tab.click("Pause")
  for _ in 0..5 { tab.press("z") }
  skip(tab, 2s)
  (shaded, sunlit) = (strip(tab, 275.0, 196.0), strip(tab, 185.0, 196.0))
  expect mean(shaded, color => color.r) + 40 < mean(sunlit, color => color.r)

  // His black head is the only dark thing in the picture.
  expect has_black(tab, 230.0, 128.0) and not has_black(tab, 330.0, 128.0)
  tab.click("Look")
  drag(tab, (300.0, 120.0), (400.0, 120.0))
  skip(tab, 1s)
  expect has_black(tab, 330.0, 128.0) and not has_black(tab, 230.0, 128.0)
  tab.scroll_by(css("canvas"), 0.0, 600.0)
  skip(tab, 1s)
  expect not has_black(tab, 330.0, 128.0)
}

test "keys alone can follow the bird in the middle, look around and raise a ridge" {
  set_time_limit(20m)
  tab = open_page("/?fathers=100", :for_picture)
  tab.set_gpu_drawing(false)
  tab.press("p")
  tab.press("r")
  settle()
  expect not tab.is_disabled("Level the ice")

  // The huddle moves from the middle of the window to its upper right.
  for key in ["shift+left", "shift+left", "shift+left", "shift+down", "shift+down", "b"] {
    tab.press(key)
  }

  skip(tab, 1s)
  expect has_black(tab, 358.0, 122.0) and tab.count(css(".father")) == 0
  for key in ["shift+right", "shift+right", "shift+right", "shift+up", "shift+up", "b"] {
    tab.press(key)
  }

  skip(tab, 1s)
  expect tab.count(css(".father")) == 1
}

test "a tapped bird is pinned and described, with his own egg" {
  set_time_limit(20m)
  tab = open_page("/", :for_picture)
  tab.click("Pause")
  tab.point_at(css("canvas"), 240.0, 170.0)
  tab.pointer_down()
  tab.pointer_up()
  skip(tab, 2s)
  number = tab.texts(css(".father h2"))[0].strip_prefix("Father ") else panic("he has no name")
  expect tab.texts(css(".father dt")) == ["Feeling", "Fat", "On his feet"]
  expect figure(tab, ".father", "On his feet") == "egg {number}"
  pin = tab.color_at(css("canvas"), 240.0, 139.0)
  expect pin.r > 245 and pin.g < 200 and pin.b < 90
  tab.click("Back to the huddle")
  skip(tab, 1s)
  expect tab.count(css(".father")) == 0 and tab.count(css(".tally")) == 1
}

test "with nobody walking, F follows each father in turn, and Esc brings back the tally" {
  set_time_limit(20m)
  tab = open_page("/?fathers=3&day=60", :for_panels)
  tab.press("p")
  for name in ["Father 1", "Father 2", "Father 3", "Father 1"] {
    tab.press("f")
    settle()
    expect tab.texts(css(".father h2")) == [name] and tab.count(css(".tally")) == 0
  }

  tab.press("escape")
  settle()
  expect tab.count(css(".father")) == 0 and birds(tab, "Walking around") == 0
}
