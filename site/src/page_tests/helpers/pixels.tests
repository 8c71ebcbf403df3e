// How the page's tests read its picture.
import test_tabs { BrowserTab, TestColor, css }

// Eight pixels in a row, three apart.
pub fn strip(tab: BrowserTab, x: F64, y: F64) -> List<TestColor> {
  List.filled_by(8, k => tab.color_at(css("canvas"), x + F64(k) * 3.0, y))
}

pub fn mean(colors: [TestColor], measure: fn(TestColor) -> Int) -> Int {
  colors.sum(measure) / colors.size
}

pub fn brightness(color: TestColor) -> Int { (color.r + color.g + color.b) / 3 }

pub fn redness(color: TestColor) -> Int { color.r - color.b }

pub fn has_black(tab: BrowserTab, x: F64, y: F64) -> Bool {
  strip(tab, x, y).any(color => brightness(color) < 70)
}

pub fn look_alike(first: [TestColor], second: [TestColor]) -> Bool {
  List.filled_by(first.size, k => (first[k].b - second[k].b).abs()).all(change => change <= 2)
}

// How bright the air is over a stretch of open ground.
pub fn veil(tab: BrowserTab, x: F64, y: F64) -> Int {
  mean(strip(tab, x, y - 4.0) + strip(tab, x, y) + strip(tab, x, y + 4.0), brightness)
}
