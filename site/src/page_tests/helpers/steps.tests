// How the page's tests open it, wait for it and work it.
import test_tabs { BrowserTab, css, open_blank_tab, wait }

// ## Opening

// Drawing is slow, so it's only on for a test that looks at the picture. Such a test's pixels are
// those of this window, unless it sets another size.
pub table Setup | width: Int | height: Int | draws: Bool | has_touch_screen: Bool {
  for_picture   | 480        | 300         | true        | false
  for_panels    | 390        | 800         | false       | false
  for_fingers   | 390        | 664         | false       | true
}

// The page has a GPU and four frames a second, and has been open for a second.
pub fn open_page(address: Str, setup: Setup) -> BrowserTab {
  tab = open_blank_tab()
  tab.add_gpu()
  if setup.has_touch_screen { tab.add_touch_screen() }
  tab.resize(setup.width, setup.height)
  tab.set_frame_rate(4)
  tab.set_gpu_drawing(setup.draws)
  tab.visit(address)
  wait(1s)
  tab
}

// ## Waiting

pub fn wait_a_frame() { wait(300ms) }

// The world only takes a request at its next frame, so this waits two, after which the panels and
// the picture both show it. It also outlasts the half second in which a second click on the eraser
// or the storm button wouldn't count.
pub fn settle() { wait(600ms) }

// Lets time pass with nothing drawn, which is much quicker, and then draws.
pub fn skip(tab: BrowserTab, time: Duration) {
  tab.set_gpu_drawing(false)
  wait(time)
  tab.set_gpu_drawing(true)
  wait_a_frame()
}

pub fn wait_for_day(tab: BrowserTab, day: Int) {
  while tab.texts(css(".day")) != ["Day {day} of 64"] { wait(1s) }
}

pub fn wait_for_spring(tab: BrowserTab) {
  while tab.count(css(".spring")) == 0 { wait(1s) }
}

// ## Working the page

pub fn drag(tab: BrowserTab, from: (F64, F64), to: (F64, F64)) {
  tab.point_at(css("canvas"), from.0, from.1)
  tab.pointer_down()
  tab.point_at(css("canvas"), to.0, to.1)
  tab.pointer_up()
}

// What takes a touch, and where a point of the window is on it. A dialog covers all the rest.
pub fn touched_at(tab: BrowserTab, x: F64, y: F64) -> (Text, F64, F64) {
  target = if tab.count(css("dialog")) > 0 { css("dialog") } else { css("html") }
  box = tab.bounding_box(target)
  (target, x - box.x, y - box.y)
}
