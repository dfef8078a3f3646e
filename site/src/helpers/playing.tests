// Ways to play the page.
import test_tabs { BrowserTab, css, open_blank_tab, wait }
import ./reading { steps_dug }
import ./trails { first_presses }

pub const finish_button = "Finish on the dashed line"

// With two frames to each of the crew's steps, a whole game is quick and its timing is exact.
pub fn open_game(is_touch: Bool = false) -> BrowserTab {
  tab = open_blank_tab()
  if is_touch { tab.add_touch_screen() }
  tab.set_frame_rate(10)
  tab.visit("/")
  tab
}

pub fn choose_mountain(tab: BrowserTab, title: Str) { tab.click(css("label", showing: title)) }

// Starts the climb, and turns the crew at each of these rows.
pub fn play(tab: BrowserTab, presses: [Int]) {
  tab.click("Start digging")
  wait(100ms)
  var row = 1
  for next in presses {
    wait(200ms * (next - row))
    tab.press("space")
    row = next
  }
}

// Plays a whole climb, and stops in the first second of June.
pub fn play_to_season(tab: BrowserTab, presses: [Int]) {
  play(tab, presses)
  wait(200ms * (170 - (presses.last() else 1)))
}

pub fn play_to_report(tab: BrowserTab, presses: [Int]) {
  play_to_season(tab, presses)
  tab.click("Skip to the end")
}

// Plays a whole game on Larch Knob.
pub fn open_report(presses: [Int] = first_presses) -> BrowserTab {
  tab = open_game()
  play_to_report(tab, presses)
  tab
}

// Goes back from a report to its chosen bend, and sets the crew off.
pub fn start_rework(tab: BrowserTab) {
  tab.press("d")
  tab.press("space")
}

// Waits until the crew is between the step before this row and the row itself.
pub fn dig_to(tab: BrowserTab, row: Int) {
  wait(200ms * max(row - steps_dug(tab) - 1, 0))
  while steps_dug(tab) < row { wait(100ms) }
}

// Waits for the moment at which a tap would make a hairpin in this row.
pub fn reach(tab: BrowserTab, row: Int) {
  dig_to(tab, row)
  wait(100ms)
}

pub fn turn_at(tab: BrowserTab, row: Int) {
  reach(tab, row)
  tab.press("space")
}

// These two leave a crew that's already digging to go the rest of the way by itself.
pub fn dig_to_season(tab: BrowserTab) { wait(200ms * (172 - steps_dug(tab))) }

pub fn dig_to_report(tab: BrowserTab) {
  dig_to_season(tab)
  tab.press("s")
}

// Presses a key, and says whether the page still reads the same.
pub fn ignores(tab: BrowserTab, key: Str) -> Bool {
  before = tab.screen()
  tab.press(key)
  tab.screen() == before
}
