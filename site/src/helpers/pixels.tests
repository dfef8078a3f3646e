// Ways to read back what a canvas shows.
import test_tabs { BrowserTab, css }
import ../rules/grid { Spot }
import ../rules/score { Fate }
import ../rules/season { Season }

pub const canvas = "#mountain"

// The color that a canvas has at a cell of the grid, or `nudge` units to the right of its middle
// and `drop` units below it.
pub fn color_at(
  tab: BrowserTab,
  selector: Str,
  column: Int,
  row: Int,
  nudge: Int = 0,
  drop: Int = 0,
) -> (Int, Int, Int) {
  scale = tab.bounding_box(css(selector)).width / 640.0
  (x, y) = (F64(8 + 12 * column + nudge), F64(736 - 4 * row + drop))
  color = tab.color_at(css(selector), x * scale, y * scale)
  (color.r, color.g, color.b)
}

pub const tread = (255, 240, 200)

pub table expected_color(fate: Fate) -> (Int, Int, Int) {
  :in_use     => tread
  :bypassed   => (111, 127, 92)
  :buried     => (214, 58, 42)
  :washed_out => (53, 167, 232)
}

// A stone may lie anywhere across its cell.
pub fn shows_stone(tab: BrowserTab, spot: Spot) -> Bool {
  any nudge in -2..=2 {
    color_at(tab, canvas, spot.column, spot.row, nudge: 2 * nudge) is (221, 162, 124)
      | (189, 116, 80)
  }
}

// Whether the mountain has this line dashed in. A dash and its gap are nearly as long as a step, so
// it takes many steps to be sure of meeting one.
pub fn shows_dashes(tab: BrowserTab, line: [Int]) -> Bool {
  any row in 33..53 { color_at(tab, canvas, line[row], row).2 > 220 }
}

// A stone or the flag would hide the trail's color, so these are the steps that have neither near.
pub fn clear_steps(season: Season) -> List<Spot> {
  ends = season.last_month().rockfall.stones.map(stone => stone.end())
  season.trail.steps[3..145].filter(
    step => not ends.any(
      end => (end.row - step.row).abs() <= 2 and (end.column - step.column).abs() <= 1
    )
  )
}
