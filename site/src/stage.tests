import test_tabs { BrowserTab, wait }
import ./playing { canvas, color_at, dig_to, figure, open_game, play, tread }
import ./rules/climb { Climb }
import ./rules/grid { Spot }
import ./rules/peaks { Peak }
import ./rules/slopes { climbed }

with test_tabs

test "the stones that are counted and drawn are those that the turns dug out" {
  set_time_limit(2m)
  presses = [2, 4, 6, 8, 10, 12, 14, 30, 60, 90, 120]
  tab = open_game()
  play(tab, presses)
  dig_to(tab, 156)
  wait(1s)

  climb = climbed(Climb(Peak.larch.ground(), Peak.larch.seed), presses)
  stones = climb.rockfall.stones
  fallen = stones.count(stone => stone.has_fallen)
  expect 0 < fallen < stones.size - fallen
  expect figure(tab, "Hairpins") == "{climb.trail.hairpins()}"
  expect figure(tab, "Dislodged") == "{stones.size}"
  expect figure(tab, "Resting") == "{stones.size - fallen}"
  expect figure(tab, "Fallen off") == "{fallen}"

  for step in climb.trail.steps[2..50] {
    near = stones.count(
      stone => (stone.end().row - step.row).abs() <= 2
        and (stone.end().column - step.column).abs() <= 1
    )
    color = color_at(tab, canvas, step.column, step.row)
    if near == 0 { expect color == tread }
    if climb.rockfall.pile_at(step) >= 2 { expect color != tread }
  }

  resting = stones.filter(stone => not stone.has_fallen and stone.end().row < 100)
  for stone in [resting[0], resting[resting.size / 2], resting[resting.size - 1]] {
    expect shows_stone(tab, stone.end())
  }

  expect not shows_stone(tab, Spot { column: 2, row: 2 })
}

// A stone may lie anywhere across its cell.
fn shows_stone(tab: BrowserTab, spot: Spot) -> Bool {
  any nudge in -2..=2 {
    color_at(tab, canvas, spot.column, spot.row, nudge: 2 * nudge) is (221, 162, 124)
      | (189, 116, 80)
  }
}
