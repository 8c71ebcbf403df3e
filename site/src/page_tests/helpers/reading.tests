// How the page's tests read its panels. A `panel` is ".tally", ".father" or ".spring".
import test_tabs { BrowserTab, css }
import ./steps { settle }

pub fn figure(tab: BrowserTab, panel: Str, label: Str) -> Text {
  row = tab.texts(css("{panel} dt")).find(label) else panic("{panel} has no row for {label}")
  tab.texts(css("{panel} dd"))[row]
}

// This is a row of the tally that counts birds.
pub fn birds(tab: BrowserTab, label: Str) -> Int {
  figure(tab, ".tally", label).replace(",", "").to_int() else panic("it's a count")
}

pub data Pair { yours: Text, left_alone: Text }

// This is a row of the table that a panel has once the winter has been touched.
pub fn compared(tab: BrowserTab, panel: Str, label: Str) -> Pair {
  labels = tab.texts(css("{panel} tbody th"))
  row = labels.find(label) else panic("{panel} doesn't compare {label}")
  cells = tab.texts(css("{panel} tbody td"))
  expect cells.size == 2 * labels.size
  Pair { yours: cells[2 * row], left_alone: cells[2 * row + 1] }
}

pub fn day_and_kind(tab: BrowserTab) -> List<Text> {
  settle()
  tab.texts(css(".day, .kind"))
}

// The button between Look and Pause.
pub const ice_button = ".toolbar > .segmented:first-child + button"

pub fn expect_ice_button(tab: BrowserTab, label: Str, is_disabled: Bool = false) {
  settle()
  expect tab.attribute(css(ice_button), "aria-label") == label
  expect tab.is_disabled(label) == is_disabled
}

pub fn raise_and_level(tab: BrowserTab) {
  tab.press("r")
  expect_ice_button(tab, "Level the ice")
  tab.click("Level the ice")
  expect_ice_button(tab, "Put the ice back")
}

// Each of these is inside the window, and clear of the others.
pub fn expect_to_fit(tab: BrowserTab, width: Int, height: Int, parts: [Text]) {
  boxes = parts.map(part => tab.bounding_box(part))
  for k, box in boxes {
    expect box.x >= 0.0 and box.x + box.width <= F64(width)
    expect box.y >= 0.0 and box.y + box.height <= F64(height)
    expect not boxes[..k].any(other => other.overlaps(box))
  }
}
