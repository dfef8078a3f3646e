// Ways to play the page and read it back, which the page tests share.
import test_tabs { BrowserTab, css, open_blank_tab, wait }

pub const canvas = "#mountain"

// With two frames to each of the crew's steps, a whole game is quick and its timing is exact.
pub fn open_game() -> BrowserTab {
  tab = open_blank_tab()
  tab.set_frame_rate(10)
  tab.visit("/")
  tab
}

// The number that's shown under a label.
pub fn figure(tab: BrowserTab, label: Str) -> Text {
  position = tab.texts(css("dt")).find(label) else panic("there's no figure for {label}")
  tab.texts(css("dd"))[position]
}

// Waits until the crew is between the step before this row and the row itself.
pub fn dig_to(tab: BrowserTab, row: Int) {
  wait(200ms * max(row - steps_dug(tab) - 1, 0))
  while steps_dug(tab) < row { wait(100ms) }
}

pub fn steps_dug(tab: BrowserTab) -> Int {
  figure(tab, "Steps dug").cut(' ').0.to_int() else panic("the steps aren't a number")
}

// The color that a canvas has at a cell of the grid.
pub fn color_at(tab: BrowserTab, selector: Str, column: Int, row: Int) -> (Int, Int, Int) {
  scale = tab.bounding_box(css(selector)).width / 640.0
  (x, y) = (F64(8 + 12 * column), F64(736 - 4 * row))
  color = tab.color_at(css(selector), x * scale, y * scale)
  (color.r, color.g, color.b)
}

pub const tread = (255, 240, 200)

// Starts the climb, and turns the crew at each of these rows.
pub fn play(tab: BrowserTab, presses: [Int]) {
  tab.click("Start digging")
  wait(100ms)
  var row = 1
  for next in presses {
    wait(200ms * (next - row))
    tab.press("space")
    row = next
  }
}
