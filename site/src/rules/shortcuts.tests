import ./climb { Climb }
import ./grid { Row }
import ./slopes { climbed, even_slope }

fn shortcuts_of(climb: Climb) -> List<Shortcut> {
  find_shortcuts(climb.ground, Rockfall(), climb.trail)
}

test "a hairpin can be cut straight up from each step that leads to it, and a straight leg can't be" {
  climb = climbed(Climb(even_slope(:meadow), 1), [4])
  early = shortcuts_of(climb).filter(cut => cut.to <= 12)
  upright = early.filter(cut => cut.path.all(spot => spot.column == cut.path[0].column))
  expect upright.map(cut => (cut.from, cut.to)) == [(0, 8), (1, 7), (2, 6), (3, 5)]
  expect early.all(cut => cut.from < 4 < cut.to)
  expect upright[3].scramble == Effort { distance: 280 + 200, steepness: 100 }
  expect upright[3].by_trail == Effort { distance: 1264, steepness: 30 }
}

test "a shortcut is an unbroken path that touches the trail only at its ends" (presses: List<Row>) {
  climb = climbed(Climb(even_slope(:meadow), 1), presses.map(row => Int(row)))
  steps = climb.trail.steps
  for cut in shortcuts_of(climb) {
    expect cut.path.filter(spot => steps[spot.row] == spot) == [steps[cut.from], steps[cut.to]]
    for i in 1..cut.path.size { expect cut.path[i].below().has(cut.path[i - 1]) }
  }
}
