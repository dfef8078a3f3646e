import test_tabs { BrowserTab, css, wait }
import ./helpers/model { expected_fate }
import ./helpers/pixels { clear_steps, color_at, expected_color }
import ./helpers/playing { open_report }
import ./helpers/reading { bend_cost }
import ./helpers/trails { first_presses }
import ./rules/bends { bends_of }
import ./rules/grid { Spot }
import ./rules/slopes { season_on }

with test_tabs

const first_trail: List<Text> = [
  "Bend 1 of 8 cost no steps.",
  "Bend 2 of 8 cost 15 steps: 13 bypassed, 1 buried, 1 washed out.",
  "Bend 3 of 8 cost no steps.",
  "Bend 4 of 8 cost 36 steps: 29 bypassed, 3 buried, 4 washed out.",
  "Bend 5 of 8 cost no steps.",
  "Bend 6 of 8 cost 30 steps: 26 bypassed, 1 buried, 3 washed out.",
  "Bend 7 of 8 cost no steps.",
  "Bend 8 of 8 cost no steps.",
]

test "the report opens on the costliest bend, and the buttons move by one as far as the ends" {
  set_time_limit(2m)
  tab = open_report()
  expect bend_cost(tab) == first_trail[3]
  for position in reverse 0..3 {
    tab.click("Lower bend")
    expect bend_cost(tab) == first_trail[position]
  }

  expect tab.is_disabled("Lower bend")
  for position in 1..8 {
    tab.click("Higher bend")
    expect bend_cost(tab) == first_trail[position]
  }

  expect tab.is_disabled("Higher bend")
}

test "the report opens on the lower of two bends that cost as much" {
  set_time_limit(2m)
  tab = open_report(presses: [15])
  expect tab.texts(css(".verdict b")) == ["42%"]
  expect bend_cost(tab).starts_with("Bend 2 of 6 cost 35 steps:")
}

test "the crew's own turns are bends too, and a single step isn't plural" {
  set_time_limit(2m)
  tab = open_report(presses: [])
  expect bend_cost(tab) == "Bend 1 of 6 cost 36 steps: 33 bypassed, 0 buried, 3 washed out."
  for _ in 0..5 { tab.click("Higher bend") }
  expect bend_cost(tab).starts_with("Bend 6 of 6 cost 1 step:")
}

const marker = (255, 77, 240)

// The ring passes 22 units to each side of a hairpin, which is clear of both legs.
fn is_ringed(tab: BrowserTab, map: Str, hairpin: Spot) -> Bool {
  [-22, 22].all(nudge => color_at(tab, map, hairpin.column, hairpin.row, nudge: nudge) == marker)
}

test "the After map rings the chosen bend, and outlines just its steps without hiding their colors" {
  set_time_limit(3m)
  season = season_on(:larch, first_presses)
  (steps, september) = (season.trail.steps, season.last_month())
  bends = bends_of(season.trail, september)
  tab = open_report()
  expect is_ringed(tab, "#after", steps[58]) and not is_ringed(tab, "#before", steps[58])
  for _ in 0..2 { tab.click("Higher bend") }
  expect is_ringed(tab, "#after", steps[127]) and not is_ringed(tab, "#after", steps[58])

  // Just above a step is the outline, except near a hairpin, where it may be a leg or the ring.
  for step in clear_steps(season) {
    expect color_at(tab, "#after", step.column, step.row)
      == expected_color(expected_fate(september, step))
    if bends.any(bend => (bend.row - step.row).abs() <= 2) { continue }
    is_outlined = color_at(tab, "#after", step.column, step.row, drop: -6) == marker
    expect is_outlined == bends[5].losses.any(loss => loss.row == step.row)
  }
}

// Where a cell is on a map, in pixels from the map's corner, however it's zoomed.
fn place_on(tab: BrowserTab, map: Str, column: Int, row: Int) -> (F64, F64) {
  scale = tab.bounding_box(css(map)).width / 640.0
  (F64(8 + 12 * column) * scale, F64(736 - 4 * row) * scale)
}

// Presses a cell with the mouse or a finger, moves to each of these offsets across, and lets go.
fn touch(tab: BrowserTab, way: Str, map: Str, column: Int, row: Int, moves: [F64] = []) {
  box = tab.bounding_box(css(map))
  frame = tab.bounding_box(css(".maps"))
  (across, down) = place_on(tab, map, column, row)
  (x, y) = (box.x - frame.x + across, box.y - frame.y + down)
  if way == "mouse" {
    tab.point_at(css(".maps"), x, y)
    tab.pointer_down()
    for move in moves { tab.point_at(css(".maps"), x + move, y) }
    tab.pointer_up()
  } else {
    tab.finger_down(css(".maps"), x, y)
    for move in moves { tab.finger_move(css(".maps"), x + move, y) }
    tab.finger_up()
  }

  // The next press mustn't count as a double one.
  wait(1s)
}

// Bends 3 to 6 are at (35, 25), (2, 58), (43, 99) and (15, 127).
test "a click or a tap on the After map picks the hairpin that's closest on the picture" {
  set_time_limit(3m)
  way = each("mouse", "finger")
  tab = open_report()
  touch(tab, way, "#before", 15, 127)
  expect bend_cost(tab) == first_trail[3]
  touch(tab, way, "#after", 15, 127)
  expect bend_cost(tab) == first_trail[5]

  // By rows, the first would be bend 5. By cells, the second would be bend 4.
  touch(tab, way, "#after", 2, 85)
  expect bend_cost(tab) == first_trail[3]
  touch(tab, way, "#after", 30, 62)
  expect bend_cost(tab) == first_trail[2]

  // Neither zooming nor dragging picks anything.
  tab.click("Zoom in")
  wait(1s)
  touch(tab, way, "#after", 30, 110, moves: [10.0, 40.0])
  expect bend_cost(tab) == first_trail[2]
  touch(tab, way, "#after", 15, 127)
  expect bend_cost(tab) == first_trail[5]
}

test "a drag picks nothing, even if it comes back or leaves the map, and the next press still picks" {
  set_time_limit(3m)
  (way, is_zoomed) = (each("mouse", "finger"), each(false, true))
  tab = open_report()
  if is_zoomed { tab.click("Zoom in") }
  wait(1s)
  drags: List<List<F64>> = [[15.0, 30.0], [30.0, 0.0], [-100.0, -500.0], [500.0]]
  for moves in drags {
    touch(tab, way, "#after", 26, 110, moves: moves)
    expect bend_cost(tab) == first_trail[3]
    if is_zoomed {
      tab.click("Show all")
      tab.click("Zoom in")
      wait(1s)
    }
  }

  touch(tab, way, "#after", 20, 125)
  expect bend_cost(tab) == first_trail[5]
}

test "a pinch and a right click pick nothing" {
  set_time_limit(2m)
  tab = open_report()
  tab.right_click(css("#after"))
  tab.finger_down(css("#after"), 150.0, 150.0)
  tab.finger_down(css("#after"), 250.0, 150.0, finger: 2)
  tab.finger_move(css("#after"), 300.0, 150.0, finger: 2)
  tab.finger_up(finger: 2)
  tab.finger_up()
  expect bend_cost(tab) == first_trail[3]
}
