import test_tabs { BrowserTab, css, wait }
import ./helpers/pixels { canvas, color_at, shows_stone, tread }
import ./helpers/playing { choose_mountain, dig_to, open_game, play, play_to_season, reach }
import ./helpers/reading { captions, figure, results }
import ./rules/grid { Spot }
import ./rules/slopes { climb_of, season_on }

with test_tabs

test "the caption says what to do until the first hairpin, which a right click doesn't make" {
  tab = open_game()
  expect captions(tab) == ["Tap the mountain to start"]
  tab.press("space")
  reach(tab, 10)
  tab.right_click(css(canvas))
  reach(tab, 19)
  expect figure(tab, "Hairpins") == "0" and captions(tab) == ["Tap or press Space to turn"]
  reach(tab, 29)
  expect figure(tab, "Hairpins") == "1" and captions(tab).is_empty()
}

test "the stones that are counted and drawn are those that the turns dug out" {
  set_time_limit(2m)
  presses = [2, 4, 6, 8, 10, 12, 14, 30, 60, 90, 120]
  tab = open_game()
  play(tab, presses)
  dig_to(tab, 156)
  wait(1s)

  climb = climb_of(:larch, presses)
  stones = climb.rockfall.stones
  fallen = stones.count(stone => stone.has_fallen)
  expect 0 < fallen < stones.size - fallen
  expect figure(tab, "Hairpins") == "{climb.trail.hairpins()}"
  expect figure(tab, "Dislodged") == "{stones.size}"
  expect figure(tab, "Resting") == "{stones.size - fallen}"
  expect figure(tab, "Fallen off") == "{fallen}"

  for step in climb.trail.steps[2..50] {
    near = stones.count(
      stone => (stone.end().row - step.row).abs() <= 2
        and (stone.end().column - step.column).abs() <= 1
    )
    color = color_at(tab, canvas, step.column, step.row)
    if near == 0 { expect color == tread }
    if climb.rockfall.pile_at(step) >= 2 { expect color != tread }
  }

  resting = stones.filter(stone => not stone.has_fallen and stone.end().row < 100)
  for stone in [resting[0], resting[resting.size / 2], resting[resting.size - 1]] {
    expect shows_stone(tab, stone.end())
  }

  expect not shows_stone(tab, Spot { column: 2, row: 2 })
}

fn colors_across(tab: BrowserTab, spot: Spot) -> List<Int> {
  [-4, -2, 0, 2, 4].flat_map(nudge => {
    (r, g, b) = color_at(tab, canvas, spot.column, spot.row, nudge: nudge)
    [r, g, b]
  })
}

// Waits for the caption to change, and returns how much a spot's color changed in the same frame.
fn change_at_end_of(tab: BrowserTab, caption: Str, spot: Spot) -> Int {
  expect tab.is_visible(caption)
  var before = List<Int>()
  while tab.is_visible(caption) {
    before = colors_across(tab, spot)
    wait(100ms)
  }

  after = colors_across(tab, spot)
  List.filled_by(after.size, i => (after[i] - before[i]).abs()).max() else 0
}

test "a stone that rolls 144 rows from the last hairpin has landed before June begins" {
  set_time_limit(3m)
  stone = season_on(:cinder, [135])
      .last_month().rockfall.stones
      .first_where(stone => (stone.path[0].row, stone.end().row) == (154, 10))
    else panic("there's no such stone")
  tab = open_game()
  choose_mountain(tab, "Cinder Cone")
  play(tab, [135])
  wait(6500ms)
  expect change_at_end_of(tab, "The trail is open!", stone.end()) == 0
  expect tab.is_visible("June") and shows_stone(tab, stone.end())
  tab.click("Skip to the end")
  expect results(tab) == ["28%", "45", "92", "10", "9", "147", "8"]
}

test "a stone that the August storm sends down 120 rows has landed before September begins" {
  set_time_limit(3m)
  stone = season_on(:rattle, [63])
      .last_month().rockfall.stones
      .first_where(stone => (stone.path[0].row, stone.end().row) == (128, 8))
    else panic("there's no such stone")
  tab = open_game()
  choose_mountain(tab, "Old Rattlebones")
  play_to_season(tab, [63])
  wait(20s)

  // The storm's last frame is still a shade darker.
  expect change_at_end_of(tab, "August storm", stone.end()) <= 20
  expect tab.is_visible("September") and shows_stone(tab, stone.end())
  tab.click("Skip to the end")
  expect results(tab) == ["44%", "70", "75", "7", "4", "147", "14"]
}
