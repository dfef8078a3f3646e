// Finishing a climb on the dashed line, in the page.
import test_tabs { BoundingBox, BrowserTab, css, open_tab, role, wait }
import ./helpers/model { expected_fates }
import ./helpers/pixels { canvas, clear_steps, color_at, shows_stone, tread }
import ./helpers/playing {
  dig_to, open_game, open_report, play, reach, start_rework, turn_at, window_sizes,
}
import ./helpers/reading {
  bend_cost, fates, figure, is_at_summit, is_waiting_at_row_25, listed_bests, news, results,
  steps_dug,
}
import ./helpers/saving { open_first_report, open_saved, save_best }
import ./helpers/trails {
  first_line, first_presses, first_results, improved_line, improved_results,
}
import ./rules/slopes { climb_of, line_of, season_on, zigzag }

with test_tabs

const label = "Finish on the dashed line"

fn finish_at(tab: BrowserTab, row: Int) {
  reach(tab, row)
  tab.press("f")
}

fn skip_to_report(tab: BrowserTab) {
  wait(3s)
  tab.click("Skip to the end")
}

// Goes on from the summit, to a report that has to be that of a trail with these hairpins.
fn check_trail(tab: BrowserTab, hairpins: [Int]) {
  season = season_on(:larch, hairpins)
  expect season.trail.hairpin_rows() == hairpins and is_at_summit(tab, hairpins.size)
  skip_to_report(tab)
  expect fates(tab) == expected_fates(season, 3)
  expect figure(tab, "Dislodged") == "{season.last_month().rockfall.stones.size}"
  for step in clear_steps(season).filter(step => step.row % 4 == 0) {
    expect color_at(tab, "#before", step.column, step.row) == tread
  }
}

test "F on the old trail goes straight to the summit, and the season and report follow" {
  set_time_limit(3m)
  tab = open_report()
  start_rework(tab)
  finish_at(tab, 30)
  expect is_at_summit(tab, 8)
  wait(2500ms)
  expect is_at_summit(tab, 8)
  wait(500ms)
  expect tab.texts(css(".caption")) == ["June"]
  wait(40s)
  expect results(tab) == first_results and news(tab) == ["Same as before"]
}

test "the button joins a mended bend to the top of the old trail" {
  set_time_limit(2m)
  tab = open_first_report()
  for _ in 0..2 { tab.click("Lower bend") }
  expect bend_cost(tab).starts_with("Bend 2 of 8")
  start_rework(tab)
  turn_at(tab, 14)
  reach(tab, 23)
  if each(true, false) { tab.click(label) } else { tab.tap(label) }
  check_trail(tab, [8, 14, 23, 58, 99, 127, 143, 151])
}

test "F turns the crew in its own row, or in the next if a tap is waiting" {
  set_time_limit(2m)
  tab = open_first_report()
  start_rework(tab)
  turn_at(tab, 45)
  if each(true, false) {
    finish_at(tab, 50)
    check_trail(tab, [8, 16, 25, 45, 50, 63, 99, 127, 143, 151])
  } else {
    tab.press("f")
    check_trail(tab, [8, 16, 25, 45, 46, 59, 99, 127, 143, 151])
  }

  tab.click("Keep the old trail")
  expect results(tab) == first_results
}

test "R in a finished climb's season goes back to the waiting crew, and the old trail is there" {
  set_time_limit(2m)
  tab = open_first_report()
  start_rework(tab)
  turn_at(tab, 45)
  finish_at(tab, 50)
  wait(4s)
  expect tab.texts(css(".caption")) == ["June"]
  tab.press("r")
  expect is_waiting_at_row_25(tab)
  tab.click("Keep the old trail")
  expect results(tab) == first_results
}

test "a fresh climb finishes on the best trail, and isn't a rework" {
  set_time_limit(3m)
  tab = open_report()
  tab.reload()
  tab.press("space")
  finish_at(tab, 12)
  check_trail(tab, [12, 20, 25, 58, 99, 127, 143, 151])
  expect results(tab)[0] == "52%" and news(tab) == ["New best"]
  expect not tab.is_visible("Keep the old trail")
}

test "a crew that never meets the dashed line ends where it reaches the top row" {
  set_time_limit(2m)
  tab = open_first_report()
  start_rework(tab)
  turn_at(tab, 146)
  finish_at(tab, 154)
  check_trail(tab, [8, 16, 25, 58, 99, 127, 143, 146, 148, 154])
}

test "F during the very last step only brings the summit forward" {
  set_time_limit(2m)
  tab = open_first_report()
  start_rework(tab)
  turn_at(tab, 155)
  expect tab.is_enabled(label)
  tab.press("f")
  check_trail(tab, [8, 16, 25, 58, 99, 127, 143, 151])
}

test "a rework finishes on the old trail, though the best one is different" {
  set_time_limit(2m)
  tab = open_first_report()

  // Another tab has done better since.
  save_best(tab, 62, improved_line())
  start_rework(tab)
  tab.press("f")
  skip_to_report(tab)
  expect results(tab) == first_results and news(tab) == ["Same as before"]
  tab.press("r")
  tab.press("space")
  tab.press("f")
  skip_to_report(tab)
  expect results(tab) == improved_results and news(tab).is_empty()
}

test "a trail that's finished this way is logged at the summit" {
  set_time_limit(2m)
  tab = open_saved(10, improved_line())
  tab.press("space")
  tab.press("f")
  if each(true, false) {
    skip_to_report(tab)
    expect news(tab) == ["New best"]
  }

  tab.reload()
  expect listed_bests(tab)[0] == "Larch Knob 62%"
}

test "with no dashed line there's no button, and F changes nothing" {
  set_time_limit(3m)
  tab = open_game()
  tab.press("f")
  play(tab, first_presses)
  finish_at(tab, 30)
  expect steps_dug(tab) < 32 and not tab.is_visible(label)

  // The trail is in the logbook from here on, but isn't dashed in.
  dig_to(tab, 156)
  expect is_at_summit(tab, 8) and not tab.is_visible(label)
  skip_to_report(tab)
  tab.press("f")
  expect results(tab) == first_results and news(tab).is_empty()

  tab.click("Next mountain")
  tab.press("space")
  finish_at(tab, 5)
  expect steps_dug(tab) < 7 and not tab.is_visible(label)
}

fn ignores_f(tab: BrowserTab) -> Bool {
  before = tab.screen()
  tab.press("f")
  tab.screen() == before
}

test "F does nothing while the crew waits or is paused, from the summit on, or at the trailhead" {
  set_time_limit(3m)
  tab = open_first_report()
  tab.press("d")
  expect ignores_f(tab) and is_waiting_at_row_25(tab) and not tab.is_visible(label)
  tab.press("space")
  dig_to(tab, 41)
  tab.press("p")
  expect ignores_f(tab) and tab.is_disabled(label)
  wait(2s)
  expect tab.is_visible("Carry on") and steps_dug(tab) == 41
  tab.press("p")
  wait(2100ms)
  expect steps_dug(tab) == 51 and tab.is_enabled(label)

  // Nor does a second F put off the season.
  tab.press("f")
  wait(2s)
  expect ignores_f(tab) and is_at_summit(tab, 8) and not tab.is_visible(label)
  wait(1s)
  expect ignores_f(tab) and tab.texts(css(".caption")) == ["June"]
  tab.press("s")
  expect ignores_f(tab) and results(tab) == first_results
  tab.press("r")
  expect ignores_f(tab) and tab.is_visible("Start digging") and not tab.is_visible(label)
}

test "Space on the button means the crew, and only Enter or a plain F finishes" {
  set_time_limit(2m)
  tab = open_first_report()
  start_rework(tab)
  tab.press("ctrl+f")
  tab.press_in(label, "space")
  wait(1s)
  expect steps_dug(tab) < 35 and figure(tab, "Hairpins") == "4"
  for key in ["p", "space"] {
    tab.press(key)
    expect tab.is_visible("Carry on") == (key == "p")
  }

  tab.press_in(label, "enter")
  expect tab.is_visible("The trail is open!")

  // The button has gone with the focus on it, and the keys still work.
  tab.press("r")
  expect is_waiting_at_row_25(tab)
}

test "a saved line that jumps can be finished on, and the trail doesn't jump with it" {
  set_time_limit(2m)
  var columns = first_line()
  columns[70] = columns[69] - 5
  tab = open_saved(48, columns)
  tab.press("space")
  tab.press("f")
  check_trail(tab, [8, 16, 25, 58, 69, 70, 100, 127, 143, 151])
}

test "at the summit, the skipped trail is drawn, and its lower stones are at rest" {
  set_time_limit(2m)
  season = season_on(:larch, first_presses)
  stone = season.months[0].rockfall.stones.first_where(stone => stone.path[0].row == 58)
    else panic("the hairpin dislodged nothing")
  step = clear_steps(season).first_where(step => step.row > 70) else panic("no step is clear")
  tab = open_first_report()
  start_rework(tab)
  reach(tab, 30)
  expect not shows_stone(tab, stone.end()) and color_at(tab, canvas, step.column, step.row) != tread
  tab.press("f")
  wait(100ms)
  expect shows_stone(tab, stone.end()) and color_at(tab, canvas, step.column, step.row) == tread
}

test "a line that turns at every step can be finished on from the trailhead" {
  set_time_limit(2m)
  season = season_on(:larch, zigzag(1))
  tab = open_saved(0, line_of(climb_of(:larch, zigzag(1))))
  tab.press("space")
  tab.press("f")
  expect is_at_summit(tab, 154)
  skip_to_report(tab)
  expect fates(tab) == expected_fates(season, 3)
}

test "the help lists F" {
  tab = open_game()
  tab.click(role(:button, "How to play"))
  expect tab.texts(css(".help dl div", showing: label)) == ["{label} F"]
}

fn is_in_view(box: BoundingBox, width: Int, height: Int) -> Bool {
  box.x >= 0.0
    and box.x + box.width <= F64(width)
    and box.y >= 0.0
    and box.y + box.height <= F64(height)
}

test "on a phone held either way, Turn and the button are in view, and the mountain is no smaller" {
  set_time_limit(2m)
  (width, height, mountain) = each((390, 844, 370.0), (667, 375, 247.0), (375, 667, 355.0))
  tab = open_first_report()
  tab.resize(width, height)
  start_rework(tab)
  (turn, finish) = (tab.bounding_box("Turn"), tab.bounding_box(label))
  expect is_in_view(turn, width, height) and is_in_view(finish, width, height)
  expect turn.width > finish.width and turn.height >= finish.height
  expect tab.texts(css("button.primary")) == ["Turn"]
  expect tab.bounding_box(css(canvas)).width == mountain
  expect not tab.overflows_horizontally(css("html"))
  tab.tap(label)
  expect is_at_summit(tab, 8)
}

test "in any window, the button is in view, covers nothing, and doesn't move the mountain" {
  set_time_limit(4m)
  tab = open_saved(48, first_line())
  plain = open_tab("/", browser: "with nothing saved")
  plain.set_frame_rate(10)
  for (width, height) in window_sizes(more_widths: [390], more_heights: [239, 657, 658, 850]) {
    for each_tab in [plain, tab] {
      each_tab.resize(width, height)
      each_tab.press("r")
      each_tab.click("Start digging")
    }

    finish = tab.bounding_box(label)
    expect is_in_view(finish, width, height) and not tab.overflows_horizontally(css("html"))
    expect not tab.bounding_boxes(css("canvas, .tools, h2, .big, .figures"))
      .any(box => box.overlaps(finish))
    for target in [css(canvas), css(".steering")] {
      expect tab.bounding_box(target) == plain.bounding_box(target)
    }
  }
}

// Taps a point of the unscrolled window, whatever is there.
fn tap_at(tab: BrowserTab, x: F64, y: F64) {
  tab.finger_down(css("body"), x, y)
  tab.finger_up()
}

test "a second tap where Start digging was leaves the crew digging, and the button still works" {
  set_time_limit(3m)
  (width, height) = each((390, 844), (667, 375), (1280, 800))
  tab = open_saved(48, first_line())
  tab.resize(width, height)
  if each(true, false) {
    tab.click("Rework best trail")
    tab.press("d")
  }

  box = tab.bounding_box("Start digging")
  (right, bottom) = (box.width - 4.0, box.height - 4.0)
  for (x, y) in [
    (box.width - 20.0, box.height / 2.0),
    (box.width / 2.0, box.height / 2.0),
    (4.0, 4.0),
    (right, 4.0),
    (4.0, bottom),
    (right, bottom),
  ] {
    tab.press("r")
    wait(1s)
    tab.tap("Start digging")
    wait(1s)
    tap_at(tab, box.x + x, box.y + y)
    expect steps_dug(tab) <= 40 and tab.is_enabled("Turn")
    expect is_in_view(tab.bounding_box(label), width, height)
  }

  wait(1s)
  tab.tap(label)
  expect tab.is_visible("The trail is open!")
}

// A browser gives a tap that just misses a button to that button.
fn within_a_finger_of(box: BoundingBox) -> BoundingBox {
  BoundingBox {
    x: box.x - 16.0,
    y: box.y - 16.0,
    width: box.width + 32.0,
    height: box.height + 32.0,
  }
}

test "in any window, no control but Turn comes to where a tap could have started the crew" {
  set_time_limit(4m)
  tab = open_saved(48, first_line(), is_touch: each(false, true))
  if each(false, true) {
    tab.click("Rework best trail")
    tab.press("d")
  }

  for (width, height) in window_sizes(more_widths: [540], more_heights: [1024]) {
    tab.resize(width, height)
    tab.press("r")
    starts = [within_a_finger_of(tab.bounding_box("Start digging")), tab.bounding_box(css(canvas))]
    tab.press("space")
    turn = tab.bounding_box("Turn")
    for control in tab.bounding_boxes(css("button, a, label, input")) {
      expect control == turn or not starts.any(start => start.overlaps(control))
    }
  }
}
