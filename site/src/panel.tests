import test_tabs { css, role, wait }
import ./helpers/model { expected_fate, expected_fates, expected_score }
import ./helpers/pixels { canvas, clear_steps, color_at, expected_color, tread }
import ./helpers/playing { choose_mountain, open_game, play_to_season }
import ./helpers/reading { captions, fates, figure, results }
import ./rules/slopes { season_on }

with test_tabs

const presses: List<Int> = [10, 30, 44, 47, 50, 70, 95, 110, 130]

test "each month's figures come with its storm, and taps don't disturb the season" {
  set_time_limit(2m)
  season = season_on(:larch, presses)
  tab = open_game()
  play_to_season(tab, presses)
  tab.click(css(canvas))
  tab.press("space")
  expect captions(tab) == ["June"]
  expect tab.texts(css(".months b")) == ["–", "–", "–", "–"] and figure(tab, "Bypassed") == "0"

  doomed = clear_steps(season)
      .last_where(step => expected_fate(season.months[0], step) == :bypassed)
    else panic("June lost no step")
  expect color_at(tab, canvas, doomed.column, doomed.row) == tread

  wait(7400ms)
  expect captions(tab) == ["June storm"]
  wait(8s)
  percents = [0, 1].map(month => expected_score(season, month))
  expect percents[0] != percents[1]
  expect tab.texts(css(".months b")) == percents + ["–", "–"]
  expect tab.texts(css(".months [aria-current]")) == ["August –"]
  expect fates(tab) == expected_fates(season, 1)
  expect figure(tab, "Dislodged") == "{season.months[1].rockfall.stones.size}"

  // A step that July's hikers were the first to give up on is now drawn as overgrown.
  lost = season.trail.steps.first_where(
    step => expected_fate(season.months[0], step) == :in_use
      and expected_fate(season.months[1], step) == :bypassed
  ) else panic("July lost no step")
  expect color_at(tab, canvas, lost.column, lost.row) == expected_color(:bypassed)

  tab.click("Pause")
  wait(1m)
  expect captions(tab) == ["August"]
}

test "all four months have their scores before the report, and the last mountain leads to the first" {
  set_time_limit(3m)
  tab = open_game()
  choose_mountain(tab, "Cinder Cone")
  play_to_season(tab, [])
  wait(25500ms)
  expect captions(tab) == ["September storm"]
  expect tab.texts(css(".months b")) == ["67%", "55%", "46%", "31%"]
  wait(1s)
  expect results(tab)[0] == "31%"
  expect figure(tab, "Dislodged") == "126" and figure(tab, "Fallen off") == "8"
  tab.click("Next mountain")
  expect tab.is_visible("Start digging")
    and tab.is_visible(role(:img, "Larch Knob, with the crew heading right"))
}
