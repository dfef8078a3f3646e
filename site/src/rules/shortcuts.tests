import ./climb { Climb }
import ./slopes { climb_on }

fn shortcuts_of(climb: Climb) -> List<Shortcut> {
  find_shortcuts(climb.ground, Rockfall(), climb.trail)
}

test "a hairpin can be cut straight up from each step that leads to it, and a straight leg can't be" {
  climb = climb_on(:meadow, [4])
  early = shortcuts_of(climb).filter(cut => cut.to <= 12)
  upright = early.filter(cut => cut.path.all(spot => spot.column == cut.path[0].column))
  expect upright.map(cut => (cut.from, cut.to)) == [(0, 8), (1, 7), (2, 6), (3, 5)]
  expect early.all(cut => cut.from < 4 < cut.to)
  expect upright[3].scramble == Effort { distance: 280 + 200, steepness: 100 }
  expect upright[3].by_trail == Effort { distance: 1264, steepness: 30 }
}

test "a shortcut is an unbroken path that touches the trail only at its ends" (presses: List<Row>) {
  climb = climb_on(:meadow, presses.map(row => Int(row)))
  steps = climb.trail.steps
  for cut in shortcuts_of(climb) {
    expect cut.path.filter(spot => steps[spot.row] == spot) == [steps[cut.from], steps[cut.to]]
    for i in 1..cut.path.size { expect cut.path[i].below().has(cut.path[i - 1]) }
  }
}

test "a hiker can see a corner that ends 40 rows ahead, but not 41" {
  cuts = shortcuts_of(climb_on(:meadow, []))
  expect cuts.map(cut => cut.to - cut.from).max() == 40
  expect cuts.any(cut => (cut.from, cut.to) == (5, 45))
}

test "a slanting shortcut keeps to the nearest cells, and to the right where two are as near" {
  expect line(Spot { column: 10, row: 0 }, Spot { column: 12, row: 4 })
      .map(spot => Int(spot.column))
    == [10, 11, 11, 12, 12]
  expect line(Spot { column: 10, row: 0 }, Spot { column: 8, row: 4 }).map(spot => Int(spot.column))
    == [10, 10, 9, 9, 8]
}
