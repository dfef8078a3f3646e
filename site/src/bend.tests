import test_tabs { BrowserTab, css }
import ./playing { bend_cost, clear_steps, color_at, expected_fate, open_report, tread }
import ./rules/bends { bends_of }
import ./rules/grid { Spot }
import ./rules/slopes { season_on }

with test_tabs

const first_trail: List<Text> = [
  "Bend 1 of 8 cost no steps.",
  "Bend 2 of 8 cost 15 steps: 13 bypassed, 1 buried, 1 washed out.",
  "Bend 3 of 8 cost no steps.",
  "Bend 4 of 8 cost 36 steps: 29 bypassed, 3 buried, 4 washed out.",
  "Bend 5 of 8 cost no steps.",
  "Bend 6 of 8 cost 30 steps: 26 bypassed, 1 buried, 3 washed out.",
  "Bend 7 of 8 cost no steps.",
  "Bend 8 of 8 cost no steps.",
]

test "the report opens on the costliest bend, and the buttons move by one as far as the ends" {
  set_time_limit(2m)
  tab = open_report()
  expect bend_cost(tab) == first_trail[3]
  for position in reverse 0..3 {
    tab.click("Lower bend")
    expect bend_cost(tab) == first_trail[position]
  }

  expect tab.is_disabled("Lower bend")
  for position in 1..8 {
    tab.click("Higher bend")
    expect bend_cost(tab) == first_trail[position]
  }

  expect tab.is_disabled("Higher bend")
}

test "the report opens on the lower of two bends that cost as much" {
  set_time_limit(2m)
  tab = open_report(presses: [15])
  expect tab.texts(css(".verdict b")) == ["42%"]
  expect bend_cost(tab).starts_with("Bend 2 of 6 cost 35 steps:")
}

test "the crew's own turns are bends too, and a single step isn't plural" {
  set_time_limit(2m)
  tab = open_report(presses: [])
  expect bend_cost(tab) == "Bend 1 of 6 cost 36 steps: 33 bypassed, 0 buried, 3 washed out."
  for _ in 0..5 { tab.click("Higher bend") }
  expect bend_cost(tab).starts_with("Bend 6 of 6 cost 1 step:")
}

const marker = (255, 77, 240)

// The ring passes 22 units to each side of a hairpin, which is clear of both legs.
fn is_ringed(tab: BrowserTab, map: Str, hairpin: Spot) -> Bool {
  [-22, 22].all(nudge => color_at(tab, map, hairpin.column, hairpin.row, nudge: nudge) == marker)
}

test "the After map rings the chosen bend, and outlines just its steps without hiding their colors" {
  set_time_limit(3m)
  season = season_on(:larch, [8, 16, 25])
  (steps, september) = (season.trail.steps, season.last_month())
  bends = bends_of(season.trail, september)
  colors = [tread, (111, 127, 92), (214, 58, 42), (53, 167, 232)]
  tab = open_report()
  expect is_ringed(tab, "#after", steps[58]) and not is_ringed(tab, "#before", steps[58])
  for _ in 0..2 { tab.click("Higher bend") }
  expect is_ringed(tab, "#after", steps[127]) and not is_ringed(tab, "#after", steps[58])

  // Just above a step is the outline, except near a hairpin, where it may be a leg or the ring.
  for step in clear_steps(season) {
    expect color_at(tab, "#after", step.column, step.row) == colors[expected_fate(september, step)]
    if bends.any(bend => (bend.row - step.row).abs() <= 2) { continue }
    is_outlined = color_at(tab, "#after", step.column, step.row, drop: -6) == marker
    expect is_outlined == bends[5].losses.any(loss => loss.row == step.row)
  }
}
