// These tests look at the picture, in a window of 480 by 300.
import test_tabs { BrowserTab, TestColor, css, open_blank_tab, open_tab, wait }

with test_tabs

fn open_world() -> BrowserTab {
  tab = open_blank_tab()
  tab.add_gpu()
  tab.resize(480, 300)
  tab.set_frame_rate(4)
  tab.visit("/")
  wait(1s)
  tab
}

// Eight pixels in a row, three apart.
fn strip(tab: BrowserTab, x: F64, y: F64) -> List<TestColor> {
  List.filled_by(8, k => tab.color_at(css("canvas"), x + F64(k) * 3.0, y))
}

fn brightness(color: TestColor) -> Int { (color.r + color.g + color.b) / 3 }

fn mean(colors: [TestColor], measure: fn(TestColor) -> Int) -> Int {
  colors.sum(measure) / colors.size
}

fn redness(color: TestColor) -> Int { color.r - color.b }

test "the first screen has a dark huddle with a warm heart, a stained track and a sunset" {
  set_time_limit(3m)
  tab = open_world()
  expect mean(strip(tab, 290.0, 245.0), brightness) < 70
  expect mean(strip(tab, 230.0, 185.0), redness) > 20
  expect mean(strip(tab, 420.0, 200.0), brightness) > 170
  expect mean(strip(tab, 50.0, 170.0), redness) > 5
    and mean(strip(tab, 420.0, 200.0), redness) < -10
  expect brightness(tab.color_at(css("canvas"), 96.0, 48.0)) > 245
}

test "a browser with no GPU is told so" {
  tab = open_tab("/")
  expect tab.is_visible("This page needs WebGPU.")
}
