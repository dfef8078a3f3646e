// Digging part of a trail again, in the page.
import test_tabs { BrowserTab, css, role, wait }
import ./helpers/pixels { canvas, color_at, expected_color, shows_dashes, shows_stone, tread }
import ./helpers/playing {
  choose_mountain, dig_to, dig_to_report, dig_to_season, open_report, play_to_report, start_rework,
  turn_at,
}
import ./helpers/reading {
  are_maps_this_wide, bend_cost, figure, is_waiting_at_row_25, listed_bests, news, results,
  steps_dug, worksite,
}
import ./helpers/saving { open_saved }
import ./helpers/trails {
  first_line, first_presses, first_results, improved_line, improved_presses, improved_results,
}
import ./rules/slopes { climb_of, line_of, season_on, zigzag }

with test_tabs

test "a bend that's dug again gives the figures of the same trail dug in one go" {
  set_time_limit(3m)
  tab = open_report()
  tab.press("d")
  expect is_waiting_at_row_25(tab)
  wait(10s)
  expect is_waiting_at_row_25(tab)
  tab.press("space")
  turn_at(tab, 45)
  dig_to_report(tab)
  expect results(tab) == improved_results and news(tab) == ["Up from 48%", "New best"]
  expect results(open_report(presses: improved_presses)) == improved_results
}

test "a click, a touch, Space and the button each start the waiting crew without turning it" {
  set_time_limit(2m)
  tab = open_report()
  tab.click("Dig this bend again")
  for way in ["click", "touch", "space", "button"] {
    match way {
      "click" => tab.click(css(canvas))
      "touch" => tab.tap(css(canvas))
      "space" => tab.press("space")
      else => tab.click("Start digging")
    }

    wait(2s)
    expect steps_dug(tab) > 30 and figure(tab, "Hairpins") == "3"
    tab.click("Start over")
    expect is_waiting_at_row_25(tab)
  }
}

test "R goes back to the waiting crew until the report, and starts afresh from there" {
  set_time_limit(3m)
  tab = open_report()
  tab.press("d")
  for (delay, caption) in [(27s, "The trail is open!"), (31s, "June")] {
    tab.press("space")
    wait(delay)
    expect tab.is_visible(caption)
    tab.press("d")
    expect tab.is_visible(caption)
    tab.press("r")
    expect is_waiting_at_row_25(tab)
  }

  // Neither a pause nor the presses that were waiting outlast it.
  for key in ["space", "space", "space", "p", "r", "r", "space"] { tab.press(key) }
  dig_to_report(tab)
  expect results(tab) == first_results and news(tab) == ["Same as before"]
  tab.press("r")
  expect listed_bests(tab).size == 5
}

test "the waiting crew has the kept trail, its stones at rest, and the old trail dashed in" {
  set_time_limit(3m)
  season = season_on(:larch, first_presses)
  stones = season.last_month().rockfall.stones

  // The best trail is the one with no taps.
  untouched = line_of(climb_of(:larch, []))
  tab = open_report(presses: [])
  tab.press("r")
  expect shows_dashes(tab, untouched) and not shows_dashes(tab, first_line())
  play_to_report(tab, first_presses)
  tab.press("d")
  expect shows_dashes(tab, first_line()) and not shows_dashes(tab, untouched)
  expect color_at(tab, canvas, 30, 20) == tread and color_at(tab, canvas, 20, 40) != tread
  expect not stones[16..].any(stone => stone.end().row > 40 and shows_stone(tab, stone.end()))

  // The last of the kept stones came from the hairpin itself, and mustn't roll a second time.
  expect stones[15].path[0].row == 25 and stones[15].end().row < 22
  expect shows_stone(tab, stones[15].end())
  tab.press("space")
  wait(200ms)
  expect shows_stone(tab, stones[15].end())
}

test "a worse trail can be given up for the old one, with its report and maps" {
  set_time_limit(3m)
  tab = open_report()
  expect not tab.is_visible("Keep the old trail")
  start_rework(tab)
  turn_at(tab, 30)
  dig_to(tab, 60)
  tab.press("r")
  expect is_waiting_at_row_25(tab)
  tab.press("space")
  turn_at(tab, 38)
  dig_to_report(tab)
  expect results(tab)[0] == "39%" and figure(tab, "Dislodged") == "132"
  expect news(tab) == ["Down from 48%"] and color_at(tab, "#before", 12, 68) != tread

  tab.click("Keep the old trail")
  expect results(tab) == first_results and news(tab).is_empty()
  expect not tab.is_visible("Keep the old trail") and bend_cost(tab).starts_with("Bend 4 of 8")
  expect color_at(tab, "#before", 12, 68) == tread
  expect color_at(tab, "#after", 12, 68) == expected_color(:bypassed)
  tab.click("Try again")
  expect listed_bests(tab)[0] == "Larch Knob 48%"
}

test "a reworked trail can be reworked in turn, from the edge or from the trailhead" {
  set_time_limit(3m)
  tab = open_report(presses: [])
  tab.click("Higher bend")
  tab.click("Dig this bend again")
  expect worksite(tab) == ["25", "1", "13", "1"]
  expect tab.is_visible(role(:img, "Larch Knob, with the crew heading left"))
  tab.press("space")
  dig_to_report(tab)
  expect results(tab)[0] == "51%" and figure(tab, "Dislodged") == "109"
  expect news(tab) == ["Same as before"] and bend_cost(tab).starts_with("Bend 1 of 6")

  tab.click("Dig this bend again")
  expect worksite(tab) == ["0", "0", "0", "0"]
  tab.press_in("Keep the old trail", "space")
  expect results(tab)[0] == "51%" and not tab.is_visible("Keep the old trail")
}

test "going back keeps a best score that the reworked trail set, and doesn't claim it" {
  set_time_limit(3m)
  tab = open_report()
  start_rework(tab)
  turn_at(tab, 45)
  if each(true, false) {
    dig_to_report(tab)
  } else {
    dig_to_season(tab)
    tab.press("r")
  }

  tab.click("Keep the old trail")
  expect results(tab) == first_results and news(tab).is_empty()
  tab.reload()
  expect listed_bests(tab)[0] == "Larch Knob 62%"
}

test "a trail with a step more in use and the same score doesn't replace the best one" {
  set_time_limit(3m)
  tab = open_report()
  start_rework(tab)
  turn_at(tab, 56)
  dig_to_report(tab)
  expect results(tab)[..2] == ["48%", "76"] and figure(tab, "Dislodged") == "95"
  expect news(tab) == ["Same as before"]
  tab.press("r")
  tab.click("Rework best trail")
  expect results(tab) == first_results
}

// The report of the improved trail, as a rework of the first.
fn open_improved_report() -> BrowserTab {
  tab = open_report()
  start_rework(tab)
  turn_at(tab, 45)
  dig_to_report(tab)
  tab
}

test "after two reworks, the old trail is the one just before, and there's no further way back" {
  set_time_limit(3m)
  tab = open_improved_report()
  start_rework(tab)
  turn_at(tab, 30)
  dig_to_report(tab)
  expect results(tab)[0] == "55%" and news(tab) == ["Down from 62%"]
  tab.click("Keep the old trail")
  expect results(tab) == improved_results and not tab.is_visible("Keep the old trail")
  expect bend_cost(tab) == "Bend 4 of 9 cost 34 steps: 30 bypassed, 1 buried, 3 washed out."
}

test "going back from a report keeps the maps' zoom, and going back from the crew doesn't" {
  set_time_limit(3m)
  tab = open_improved_report()
  tab.resize(1280, 800)
  whole = tab.bounding_box(css("#after")).width
  tab.click("Zoom in")
  tab.click("Keep the old trail")
  wait(1s)
  expect results(tab) == first_results and tab.is_focused(css(".verdict h2"))
  expect are_maps_this_wide(tab, 2.0 * whole)
  tab.press("d")
  tab.click("Keep the old trail")
  expect are_maps_this_wide(tab, whole)
}

test "Try again and Next mountain leave the rework behind" {
  set_time_limit(3m)
  tab = open_report()
  start_rework(tab)
  dig_to_report(tab)
  tab.click(each("Try again", "Next mountain"))
  tab.press("space")
  expect worksite(tab) == ["0", "0", "0", "0"]
  tab.press("r")
  expect listed_bests(tab).size == 5 and not tab.is_visible("Keep the old trail")
}

test "after a reload, the best trail's report opens at once, and can be reworked" {
  set_time_limit(3m)
  tab = open_improved_report()
  if each(true, false) { tab.reload() } else { tab.press("r") }
  choose_mountain(tab, "Marmot Ridge")
  expect not tab.is_visible("Rework best trail")
  choose_mountain(tab, "Larch Knob")
  tab.click("Rework best trail")
  expect results(tab) == improved_results and news(tab).is_empty()
  expect not tab.is_visible("Keep the old trail")

  // Without the tap at row 45, it's the first trail again.
  tab.press("d")
  expect is_waiting_at_row_25(tab)
  tab.press("space")
  dig_to_report(tab)
  expect results(tab) == first_results and news(tab) == ["Down from 62%"]
}

test "a trail that's already saved opens with its true figures, and its best isn't lowered" {
  set_time_limit(2m)
  (saved, best) = each((62, "62%"), (90, "90%"), (10, "62%"))
  tab = open_saved(saved, improved_line())
  tab.press_in("Rework best trail", "space")
  expect results(tab) == improved_results and news(tab).is_empty()
  expect not tab.is_visible("Keep the old trail")
  tab.press("r")
  expect listed_bests(tab)[0] == "Larch Knob {best}"
}

test "a saved line that jumps can't be reworked, and a fresh climb plays as usual" {
  set_time_limit(2m)
  var columns = improved_line()
  columns[70] = columns[69] + 5
  tab = open_saved(62, columns)
  expect listed_bests(tab)[0] == "Larch Knob 62%" and not tab.is_visible("Rework best trail")
  play_to_report(tab, first_presses)
  expect results(tab) == first_results
}

test "a trail that turns at every step can be reworked from just below the summit" {
  set_time_limit(2m)
  tab = open_saved(0, line_of(climb_of(:larch, zigzag(1))))
  tab.click("Rework best trail")
  before = results(tab)
  tab.point_at(css("#after"), tab.bounding_box(css("#after")).width / 2.0, 20.0)
  tab.pointer_down()
  tab.pointer_up()
  expect bend_cost(tab).starts_with("Bend 154 of 154")
  tab.press("d")
  expect worksite(tab)[..2] == ["153", "153"]
  tab.press("space")
  tab.press("space")
  dig_to_report(tab)
  expect results(tab) == before and news(tab) == ["Same as before"]
}

test "the best trail opens though the browser's storage is full" {
  tab = open_saved(62, improved_line())
  tab.set_storage_full(true)
  tab.click("Rework best trail")
  expect results(tab) == improved_results and not tab.is_visible(role(:alert))
}

test "random use of the report and the waiting crew breaks nothing" {
  set_time_limit(2m)
  tab = open_saved(62, improved_line())
  tab.click("Rework best trail")
  if each(true, false) { tab.press("d") }
  tab.run_random_steps(40)
  expect tab.is_visible("The Switchback Builder")
}
