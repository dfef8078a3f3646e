import test_tabs { css, wait }
import ./helpers/model { expected_fate, expected_fates, expected_score }
import ./helpers/pixels { canvas, clear_steps, color_at, expected_color, tread }
import ./helpers/playing { open_game, play_to_season }
import ./helpers/reading { fates, figure }
import ./rules/slopes { season_on }

with test_tabs

const presses: List<Int> = [10, 30, 44, 47, 50, 70, 95, 110, 130]

test "each month's figures come with its storm, and taps don't disturb the season" {
  set_time_limit(2m)
  season = season_on(:larch, presses)
  tab = open_game()
  play_to_season(tab, presses)
  tab.click(css(canvas))
  tab.press("space")
  expect tab.texts(css(".caption")) == ["June"]
  expect tab.texts(css(".months b")) == ["–", "–", "–", "–"] and figure(tab, "Bypassed") == "0"

  doomed = clear_steps(season)
      .last_where(step => expected_fate(season.months[0], step) == :bypassed)
    else panic("June lost no step")
  expect color_at(tab, canvas, doomed.column, doomed.row) == tread

  wait(7400ms)
  expect tab.texts(css(".caption")) == ["June storm"]
  wait(8s)
  percents = [0, 1].map(month => expected_score(season, month))
  expect percents[0] != percents[1]
  expect tab.texts(css(".months b")) == percents + ["–", "–"]
  expect tab.texts(css(".months [aria-current]")) == ["August –"]
  expect fates(tab) == expected_fates(season, 1)
  expect figure(tab, "Dislodged") == "{season.months[1].rockfall.stones.size}"

  // A step that July's hikers were the first to give up on is now drawn as overgrown.
  lost = season.trail.steps.first_where(
    step => expected_fate(season.months[0], step) == :in_use
      and expected_fate(season.months[1], step) == :bypassed
  ) else panic("July lost no step")
  expect color_at(tab, canvas, lost.column, lost.row) == expected_color(:bypassed)

  tab.click("Pause")
  wait(1m)
  expect tab.texts(css(".caption")) == ["August"]
}
