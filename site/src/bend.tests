import test_tabs { css }
import ./playing { bend_cost, open_report }

with test_tabs

const first_trail: List<Text> = [
  "Bend 1 of 8 cost no steps.",
  "Bend 2 of 8 cost 15 steps: 13 bypassed, 1 buried, 1 washed out.",
  "Bend 3 of 8 cost no steps.",
  "Bend 4 of 8 cost 36 steps: 29 bypassed, 3 buried, 4 washed out.",
  "Bend 5 of 8 cost no steps.",
  "Bend 6 of 8 cost 30 steps: 26 bypassed, 1 buried, 3 washed out.",
  "Bend 7 of 8 cost no steps.",
  "Bend 8 of 8 cost no steps.",
]

test "the report opens on the costliest bend, and the buttons move by one as far as the ends" {
  set_time_limit(2m)
  tab = open_report()
  expect bend_cost(tab) == first_trail[3]
  for position in reverse 0..3 {
    tab.click("Lower bend")
    expect bend_cost(tab) == first_trail[position]
  }

  expect tab.is_disabled("Lower bend")
  for position in 1..8 {
    tab.click("Higher bend")
    expect bend_cost(tab) == first_trail[position]
  }

  expect tab.is_disabled("Higher bend")
}

test "the report opens on the lower of two bends that cost as much" {
  set_time_limit(2m)
  tab = open_report(presses: [15])
  expect tab.texts(css(".verdict b")) == ["42%"]
  expect bend_cost(tab).starts_with("Bend 2 of 6 cost 35 steps:")
}

test "the crew's own turns are bends too, and a single step isn't plural" {
  set_time_limit(2m)
  tab = open_report(presses: [])
  expect bend_cost(tab) == "Bend 1 of 6 cost 36 steps: 33 bypassed, 0 buried, 3 washed out."
  for _ in 0..5 { tab.click("Higher bend") }
  expect bend_cost(tab).starts_with("Bend 6 of 6 cost 1 step:")
}
