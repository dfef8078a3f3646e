import test_tabs { css, role, wait }
import ./helpers/model { expected_fate, expected_fates, expected_score }
import ./helpers/pixels { clear_steps, color_at, expected_color, tread }
import ./helpers/playing { choose_mountain, open_game, open_report, play_to_season }
import ./helpers/reading { are_maps_this_wide, fates, figure, results }
import ./rules/score { Fate }
import ./rules/slopes { good_presses, season_on, zigzag }

with test_tabs

test "the report's figures and both of its maps show what the season did" {
  set_time_limit(4m)
  presses = [10, 30, 44, 47, 50, 70, 95, 110, 130]
  season = season_on(:larch, presses)
  counts = expected_fates(season, 3)
  expect not counts.has("0")

  tab = open_report(presses: presses)
  expect tab.texts(css(".verdict b")) == [expected_score(season, 3)]
  expect fates(tab) == counts
  expect tab.has_text(css(".lead"), "Shortcuts did the most harm.")

  stones = season.last_month().rockfall.stones
  expect figure(tab, "Dislodged") == "{stones.size}"
  expect figure(tab, "Fallen off") == "{stones.count(stone => stone.has_fallen)}"
  strays =
    season.months.flat_map(month => month.walks).filter(walk => walk.path != season.trail.steps)
  for (kind, total) in [
    (Kind.runner, 16),
    (Kind.day_hiker, 40),
    (Kind.backpacker, 28),
    (Kind.stroller, 16),
  ] {
    cuts = strays.filter(walk => walk.hiker.kind == kind).sum(walk => walk.taken.size)
    expect figure(tab, kind.label) == (F64(cuts) / F64(total)).to_fixed(1)
  }

  for fate in [Fate.in_use, :bypassed, :washed_out] {
    steps = clear_steps(season).filter(step => expected_fate(season.last_month(), step) == fate)
    for step in [steps[0], steps[steps.size / 2], steps[steps.size - 1]] {
      expect color_at(tab, "#before", step.column, step.row) == tread
      expect color_at(tab, "#after", step.column, step.row) == expected_color(fate)
    }
  }

  // The deepest gully is dark in the second map, and isn't there in the first.
  ground = season.last_month().ground
  deepest = strays.flat_map(walk => walk.path).max_by(spot => ground.at(spot).gully)
    else panic("nobody strayed")
  expect color_at(tab, "#after", deepest.column, deepest.row).1 < 70
  expect color_at(tab, "#before", deepest.column, deepest.row).1 > 70
}

test "a season that's watched to its end gives the report, which a late press doesn't dismiss" {
  set_time_limit(4m)
  tab = open_game()
  play_to_season(tab, good_presses(:larch))
  tab.set_frame_rate(4)
  wait(27s)
  tab.press("space")
  expect tab.texts(css(".verdict b")) == ["98%"]
  expect tab.is_visible(role(:img, "3 of 3 stars")) and tab.is_visible("A master's trail")

  tab.click("Next mountain")
  expect tab.is_visible(role(:img, "Marmot Ridge, with the crew heading right"))
}

test "a trail that's buried is told so, even when the season is skipped while it's paused" {
  set_time_limit(4m)
  tab = open_game()
  play_to_season(tab, zigzag(2)[..76])
  tab.click("Pause")
  tab.click("Skip to the end")
  expect tab.has_text(css(".lead"), "Your own stones did the most harm.")
  expect tab.is_visible(role(:img, "1 of 3 stars")) and tab.is_visible("Next star at 65%")

  tab.click("Try again")
  tab.click("Start digging")
  wait(900ms)
  expect figure(tab, "Steps dug") == "5 of 156" and figure(tab, "Hairpins") == "0"
}

// The crew's stones bury 29 steps of this trail. Hikers and rain cost it 34 more, of which six are
// under stones from the gullies.
test "stones that a storm brought down aren't blamed on the player's hairpins" {
  set_time_limit(4m)
  tab = open_game()
  choose_mountain(tab, "Old Rattlebones")
  play_to_season(tab, [4, 14, 25, 32, 41, 49, 58, 63, 74, 80, 91, 101, 111, 118, 124, 136, 144])
  expect figure(tab, "Buried") == "29"
  tab.click("Skip to the end")
  expect figure(tab, "Buried") == "35" and figure(tab, "In use") == "93"
  expect tab.has_text(css(".lead"), "Shortcuts did the most harm.")
}

test "zooming one map zooms the other" {
  set_time_limit(4m)
  tab = open_report(presses: [])
  whole = tab.bounding_box(css("#before")).width
  tab.click("Zoom in")
  wait(1s)
  expect are_maps_this_wide(tab, 2.0 * whole)
}

test "a trail is praised from 95% up, and one step short of that it's told what did the harm" {
  set_time_limit(3m)
  lower = [6, 15, 23, 38, 48, 61, 78, 86, 90, 97, 109].list()
  (upper, (score, in_use), advice) = each(
    (
      [113, 115, 121, 125, 129].list(),
      ("95%", "149"),
      "Hikers and rain both respect this line. It will outlast the crew.",
    ),
    ([112, 115, 121, 125, 129, 137].list(), ("94%", "148"), "Shortcuts did the most harm."),
  )
  tab = open_report(presses: lower + upper)
  expect results(tab)[..2] == [score, in_use] and tab.has_text(css(".lead"), advice)
}
