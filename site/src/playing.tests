// Ways to play the page and read it back, which the page tests share.
import test_tabs { BrowserTab, css, open_blank_tab, role, wait }
import ./rules/grid { Spot }
import ./rules/month { Month }
import ./rules/season { Season }
import ./rules/slopes { season_on }

pub const canvas = "#mountain"

// With two frames to each of the crew's steps, a whole game is quick and its timing is exact.
pub fn open_game(is_touch: Bool = false) -> BrowserTab {
  tab = open_blank_tab()
  if is_touch { tab.add_touch_screen() }
  tab.set_frame_rate(10)
  tab.visit("/")
  tab
}

// The number that's shown under a label.
pub fn figure(tab: BrowserTab, label: Str) -> Text {
  position = tab.texts(css("dt")).find(label) else panic("there's no figure for {label}")
  tab.texts(css("dd"))[position]
}

// Waits until the crew is between the step before this row and the row itself.
pub fn dig_to(tab: BrowserTab, row: Int) {
  wait(200ms * max(row - steps_dug(tab) - 1, 0))
  while steps_dug(tab) < row { wait(100ms) }
}

pub fn steps_dug(tab: BrowserTab) -> Int {
  figure(tab, "Steps dug").cut(' ').0.to_int() else panic("the steps aren't a number")
}

// The color that a canvas has at a cell of the grid, or `nudge` units to the right of its middle
// and `drop` units below it.
pub fn color_at(
  tab: BrowserTab,
  selector: Str,
  column: Int,
  row: Int,
  nudge: Int = 0,
  drop: Int = 0,
) -> (Int, Int, Int) {
  scale = tab.bounding_box(css(selector)).width / 640.0
  (x, y) = (F64(8 + 12 * column + nudge), F64(736 - 4 * row + drop))
  color = tab.color_at(css(selector), x * scale, y * scale)
  (color.r, color.g, color.b)
}

pub const tread = (255, 240, 200)

// A stone may lie anywhere across its cell.
pub fn shows_stone(tab: BrowserTab, spot: Spot) -> Bool {
  any nudge in -2..=2 {
    color_at(tab, canvas, spot.column, spot.row, nudge: 2 * nudge) is (221, 162, 124)
      | (189, 116, 80)
  }
}

// Starts the climb, and turns the crew at each of these rows.
pub fn play(tab: BrowserTab, presses: [Int]) {
  tab.click("Start digging")
  wait(100ms)
  var row = 1
  for next in presses {
    wait(200ms * (next - row))
    tab.press("space")
    row = next
  }
}

// Plays a whole climb, and stops in the first second of June.
pub fn play_to_season(tab: BrowserTab, presses: [Int]) {
  play(tab, presses)
  wait(200ms * (170 - (presses.last() else 1)))
}

// Plays a whole game on Larch Knob. The usual presses score 48%.
pub fn open_report(presses: [Int] = [8, 16, 25]) -> BrowserTab {
  tab = open_game()
  play_to_season(tab, presses)
  tab.click("Skip to the end")
  tab
}

// What the report says of the chosen bend.
pub fn bend_cost(tab: BrowserTab) -> Text { tab.texts(css(".bend p")).join("|") }

pub fn fates(tab: BrowserTab) -> List<Text> {
  ["In use", "Bypassed", "Buried", "Washed out"].map(label => figure(tab, label))
}

// The same four counts, worked out afresh from where a month's hikers and stones went.
pub fn expected_fates(season: Season, month: Int) -> List<Int> {
  var counts = List.filled(4, 0)
  for step in season.trail.steps { counts[expected_fate(season.months[month], step)] += 1 }
  counts
}

pub fn expected_fate(month: Month, step: Spot) -> Int {
  stones = month.rockfall.stones.count(stone => stone.end() == step and not stone.has_fallen)
  skippers = month.walks.count(walk => walk.taken.any(cut => cut.from < step.row < cut.to))
  if stones >= 2 { return 2 }
  if month.ground.at(step).is_washed_out { return 3 }
  if skippers >= 13 { 1 } else { 0 }
}

// A stone or the flag would hide the trail's color, so these are the steps that have neither near.
pub fn clear_steps(season: Season) -> List<Spot> {
  ends = season.last_month().rockfall.stones.map(stone => stone.end())
  season.trail.steps[3..145].filter(
    step => not ends.any(
      end => (end.row - step.row).abs() <= 2 and (end.column - step.column).abs() <= 1
    )
  )
}

// The crew's row, and the counts of hairpins, stones dislodged and stones fallen off.
pub fn worksite(tab: BrowserTab) -> List<Text> {
  ["{steps_dug(tab) - 1}"]
    + ["Hairpins", "Dislodged", "Fallen off"].map(label => figure(tab, label))
}

pub fn is_waiting_at_row_25(tab: BrowserTab) -> Bool {
  tab.is_visible("Start digging")
    and tab.is_visible(role(:img, "Larch Knob, with the crew heading left"))
    and worksite(tab) == ["25", "3", "16", "0"]
}

pub fn turn_at(tab: BrowserTab, row: Int) {
  dig_to(tab, row)
  wait(100ms)
  tab.press("space")
}

// The report's score, its counts of steps, and the stones that were dislodged and fell off.
pub fn results(tab: BrowserTab) -> List<Text> {
  tab.texts(css(".verdict b")) + fates(tab) + [figure(tab, "Dislodged"), figure(tab, "Fallen off")]
}

pub fn news(tab: BrowserTab) -> List<Text> { tab.texts(css(".verdict .badge")) }

pub const first_results: List<Text> = ["48%", "75", "68", "5", "8", "103", "0"]
pub const improved: List<Text> = ["62%", "97", "43", "3", "13", "121", "1"]

pub fn listed_best(tab: BrowserTab) -> Text { tab.texts(css(".peaks label"))[0] }

// The line with taps at rows 8, 16, 25 and 45.
pub fn improved_line() -> List<Int> {
  season_on(:larch, [8, 16, 25, 45]).trail.steps.map(step => Int(step.column))
}

// A logbook as it was written before trails could be reworked.
pub fn logbook_with(percent: Int, columns: [Int]) -> Text {
  line = columns.map(column => "{column}").join(",")
  `{"entries":{"larch":{"percent":` + "{percent}" + `,"columns":[` + line + `]}}}`
}

pub fn open_saved(percent: Int, columns: [Int], is_touch: Bool = false) -> BrowserTab {
  tab = open_game(is_touch: is_touch)
  tab.store(:local, "logbook", logbook_with(percent, columns))
  tab.reload()
  tab
}

// Windows of every shape, with sizes on both sides of each width at which the layout changes.
pub fn window_sizes(more_widths: [Int] = [], more_heights: [Int] = []) -> List<(Int, Int)> {
  heights = [240, 380, 620, 800] + more_heights
  ([320, 426, 568, 639, 640, 760, 761, 1280] + more_widths).flat_map(
    width => heights.map(height => (width, height))
  )
}
