// Finishing a climb on the dashed line, in the page.
import test_tabs { BrowserTab, css, role, wait }
import ./helpers/model { expected_fates }
import ./helpers/pixels { canvas, clear_steps, color_at, shows_stone, tread }
import ./helpers/playing {
  dig_to, finish_button, ignores, open_game, open_report, play, reach, start_rework, turn_at,
}
import ./helpers/reading {
  bend_cost, captions, fates, figure, is_at_summit, is_waiting_at_row_25, listed_bests, news,
  results, steps_dug,
}
import ./helpers/saving { open_first_report, open_saved, save_best }
import ./helpers/trails {
  first_line, first_presses, first_results, improved_line, improved_results,
}
import ./rules/slopes { climb_of, line_of, season_on, zigzag }

with test_tabs

fn finish_at(tab: BrowserTab, row: Int) {
  reach(tab, row)
  tab.press("f")
}

fn skip_to_report(tab: BrowserTab) {
  wait(3s)
  tab.click("Skip to the end")
}

// Goes on from the summit, to a report that has to be that of a trail with these hairpins.
fn check_trail(tab: BrowserTab, hairpins: [Int]) {
  season = season_on(:larch, hairpins)
  expect season.trail.hairpin_rows() == hairpins and is_at_summit(tab, hairpins.size)
  skip_to_report(tab)
  expect fates(tab) == expected_fates(season, 3)
  expect figure(tab, "Dislodged") == "{season.last_month().rockfall.stones.size}"
  for step in clear_steps(season).filter(step => step.row % 4 == 0) {
    expect color_at(tab, "#before", step.column, step.row) == tread
  }
}

test "F on the old trail goes straight to the summit, and the season and report follow" {
  set_time_limit(3m)
  tab = open_report()
  start_rework(tab)
  finish_at(tab, 30)
  expect is_at_summit(tab, 8)
  wait(2500ms)
  expect is_at_summit(tab, 8)
  wait(500ms)
  expect captions(tab) == ["June"]
  wait(40s)
  expect results(tab) == first_results and news(tab) == ["Same as before"]
}

test "the button joins a mended bend to the top of the old trail" {
  set_time_limit(2m)
  tab = open_first_report()
  for _ in 0..2 { tab.click("Lower bend") }
  expect bend_cost(tab).starts_with("Bend 2 of 8")
  start_rework(tab)
  turn_at(tab, 14)
  reach(tab, 23)
  if each(true, false) { tab.click(finish_button) } else { tab.tap(finish_button) }
  check_trail(tab, [8, 14, 23, 58, 99, 127, 143, 151])
}

test "F turns the crew in its own row, or in the next if a tap is waiting" {
  set_time_limit(2m)
  tab = open_first_report()
  start_rework(tab)
  turn_at(tab, 45)
  if each(true, false) {
    finish_at(tab, 50)
    check_trail(tab, [8, 16, 25, 45, 50, 63, 99, 127, 143, 151])
  } else {
    tab.press("f")
    check_trail(tab, [8, 16, 25, 45, 46, 59, 99, 127, 143, 151])
  }

  tab.click("Keep the old trail")
  expect results(tab) == first_results
}

test "R in a finished climb's season goes back to the waiting crew, and the old trail is there" {
  set_time_limit(2m)
  tab = open_first_report()
  start_rework(tab)
  turn_at(tab, 45)
  finish_at(tab, 50)
  wait(4s)
  expect captions(tab) == ["June"]
  tab.press("r")
  expect is_waiting_at_row_25(tab)
  tab.click("Keep the old trail")
  expect results(tab) == first_results
}

test "a fresh climb finishes on the best trail, and isn't a rework" {
  set_time_limit(3m)
  tab = open_report()
  tab.reload()
  tab.press("space")
  finish_at(tab, 12)
  check_trail(tab, [12, 20, 25, 58, 99, 127, 143, 151])
  expect results(tab)[0] == "52%" and news(tab) == ["New best"]
  expect not tab.is_visible("Keep the old trail")
}

test "a crew that never meets the dashed line ends where it reaches the top row" {
  set_time_limit(2m)
  tab = open_first_report()
  start_rework(tab)
  turn_at(tab, 146)
  finish_at(tab, 154)
  check_trail(tab, [8, 16, 25, 58, 99, 127, 143, 146, 148, 154])
}

test "F during the very last step only brings the summit forward" {
  set_time_limit(2m)
  tab = open_first_report()
  start_rework(tab)
  turn_at(tab, 155)
  expect tab.is_enabled(finish_button)
  tab.press("f")
  check_trail(tab, [8, 16, 25, 58, 99, 127, 143, 151])
}

test "a rework finishes on the old trail, though the best one is different" {
  set_time_limit(2m)
  tab = open_first_report()

  // Another tab has done better since.
  save_best(tab, 62, improved_line())
  start_rework(tab)
  tab.press("f")
  skip_to_report(tab)
  expect results(tab) == first_results and news(tab) == ["Same as before"]
  tab.press("r")
  tab.press("space")
  tab.press("f")
  skip_to_report(tab)
  expect results(tab) == improved_results and news(tab).is_empty()
}

test "a trail that's finished this way is logged at the summit" {
  set_time_limit(2m)
  tab = open_saved(10, improved_line())
  tab.press("space")
  tab.press("f")
  if each(true, false) {
    skip_to_report(tab)
    expect news(tab) == ["New best"]
  }

  tab.reload()
  expect listed_bests(tab)[0] == "Larch Knob 62%"
}

test "with no dashed line there's no button, and F changes nothing" {
  set_time_limit(3m)
  tab = open_game()
  tab.press("f")
  play(tab, first_presses)
  finish_at(tab, 30)
  expect steps_dug(tab) < 32 and not tab.is_visible(finish_button)

  // The trail is in the logbook from here on, but isn't dashed in.
  dig_to(tab, 156)
  expect is_at_summit(tab, 8) and not tab.is_visible(finish_button)
  skip_to_report(tab)
  tab.press("f")
  expect results(tab) == first_results and news(tab).is_empty()

  tab.click("Next mountain")
  tab.press("space")
  finish_at(tab, 5)
  expect steps_dug(tab) < 7 and not tab.is_visible(finish_button)
}

test "F does nothing while the crew waits or is paused, from the summit on, or at the trailhead" {
  set_time_limit(3m)
  tab = open_first_report()
  tab.press("d")
  expect ignores(tab, "f") and is_waiting_at_row_25(tab) and not tab.is_visible(finish_button)
  tab.press("space")
  dig_to(tab, 41)
  tab.press("p")
  expect ignores(tab, "f") and tab.is_disabled(finish_button)
  wait(2s)
  expect tab.is_visible("Carry on") and steps_dug(tab) == 41
  tab.press("p")
  wait(2100ms)
  expect steps_dug(tab) == 51 and tab.is_enabled(finish_button)

  // Nor does a second F put off the season.
  tab.press("f")
  wait(2s)
  expect ignores(tab, "f") and is_at_summit(tab, 8) and not tab.is_visible(finish_button)
  wait(1s)
  expect ignores(tab, "f") and captions(tab) == ["June"]
  tab.press("s")
  expect ignores(tab, "f") and results(tab) == first_results
  tab.press("r")
  expect ignores(tab, "f") and tab.is_visible("Start digging") and not tab.is_visible(finish_button)
}

test "Space on the button means the crew, and only Enter or a plain F finishes" {
  set_time_limit(2m)
  tab = open_first_report()
  start_rework(tab)
  tab.press("ctrl+f")
  tab.press_in(finish_button, "space")
  wait(1s)
  expect steps_dug(tab) < 35 and figure(tab, "Hairpins") == "4"
  for key in ["p", "space"] {
    tab.press(key)
    expect tab.is_visible("Carry on") == (key == "p")
  }

  tab.press_in(finish_button, "enter")
  expect tab.is_visible("The trail is open!")

  // The button has gone with the focus on it, and the keys still work.
  tab.press("r")
  expect is_waiting_at_row_25(tab)
}

test "a saved line that jumps can be finished on, and the trail doesn't jump with it" {
  set_time_limit(2m)
  var columns = first_line()
  columns[70] = columns[69] - 5
  tab = open_saved(48, columns)
  tab.press("space")
  tab.press("f")
  check_trail(tab, [8, 16, 25, 58, 69, 70, 100, 127, 143, 151])
}

test "at the summit, the skipped trail is drawn, and its lower stones are at rest" {
  set_time_limit(2m)
  season = season_on(:larch, first_presses)
  stone = season.months[0].rockfall.stones.first_where(stone => stone.path[0].row == 58)
    else panic("the hairpin dislodged nothing")
  step = clear_steps(season).first_where(step => step.row > 70) else panic("no step is clear")
  tab = open_first_report()
  start_rework(tab)
  reach(tab, 30)
  expect not shows_stone(tab, stone.end()) and color_at(tab, canvas, step.column, step.row) != tread
  tab.press("f")
  wait(100ms)
  expect shows_stone(tab, stone.end()) and color_at(tab, canvas, step.column, step.row) == tread
}

test "a line that turns at every step can be finished on from the trailhead" {
  set_time_limit(2m)
  season = season_on(:larch, zigzag(1))
  tab = open_saved(0, line_of(climb_of(:larch, zigzag(1))))
  tab.press("space")
  tab.press("f")
  expect is_at_summit(tab, 154)
  skip_to_report(tab)
  expect fates(tab) == expected_fates(season, 3)
}

test "the help lists F" {
  tab = open_game()
  tab.click(role(:button, "How to play"))
  expect tab.texts(css(".help dl div", showing: finish_button)) == ["{finish_button} F"]
}
