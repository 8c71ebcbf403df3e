import test_tabs { BrowserTab, TestColor, css, open_blank_tab, open_tab, wait }

with test_tabs

fn open_world() -> BrowserTab {
  tab = open_blank_tab()
  tab.add_gpu()
  tab.resize(480, 300)
  tab.visit("/")
  wait(50ms)
  tab
}

fn brightness(color: TestColor) -> Int { (color.r + color.g + color.b) / 3 }

test "the huddle is a dark mass on bright snow, under a sunset" {
  tab = open_world()
  middle = List.filled_by(10, k => tab.color_at(css("canvas"), 220.0 + F64(k) * 4.0, 190.0))
  expect middle.count(color => brightness(color) < 110) >= 4
  expect brightness(tab.color_at(css("canvas"), 30.0, 270.0)) > 150
  sun = tab.color_at(css("canvas"), 96.0, 48.0)
  expect sun.r > 250 and sun.g > 240
}

test "a browser with no GPU is told so" {
  tab = open_tab("/")
  expect tab.is_visible("This page needs WebGPU.")
}
