// Ways to play the page.
import test_tabs { BrowserTab, open_blank_tab, wait }
import ./reading { steps_dug }
import ./trails { first_presses }

// With two frames to each of the crew's steps, a whole game is quick and its timing is exact.
pub fn open_game(is_touch: Bool = false) -> BrowserTab {
  tab = open_blank_tab()
  if is_touch { tab.add_touch_screen() }
  tab.set_frame_rate(10)
  tab.visit("/")
  tab
}

// Waits until the crew is between the step before this row and the row itself.
pub fn dig_to(tab: BrowserTab, row: Int) {
  wait(200ms * max(row - steps_dug(tab) - 1, 0))
  while steps_dug(tab) < row { wait(100ms) }
}

// Starts the climb, and turns the crew at each of these rows.
pub fn play(tab: BrowserTab, presses: [Int]) {
  tab.click("Start digging")
  wait(100ms)
  var row = 1
  for next in presses {
    wait(200ms * (next - row))
    tab.press("space")
    row = next
  }
}

// Plays a whole climb, and stops in the first second of June.
pub fn play_to_season(tab: BrowserTab, presses: [Int]) {
  play(tab, presses)
  wait(200ms * (170 - (presses.last() else 1)))
}

// Plays a whole game on Larch Knob.
pub fn open_report(presses: [Int] = first_presses) -> BrowserTab {
  tab = open_game()
  play_to_season(tab, presses)
  tab.click("Skip to the end")
  tab
}

pub fn turn_at(tab: BrowserTab, row: Int) {
  dig_to(tab, row)
  wait(100ms)
  tab.press("space")
}

// Windows of every shape, with sizes on both sides of each width at which the layout changes.
pub fn window_sizes(more_widths: [Int] = [], more_heights: [Int] = []) -> List<(Int, Int)> {
  heights = [240, 380, 620, 800] + more_heights
  ([320, 426, 568, 639, 640, 760, 761, 1280] + more_widths).flat_map(
    width => heights.map(height => (width, height))
  )
}
