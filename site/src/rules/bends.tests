import ./grid { Row }
import ./peaks { Peak }
import ./score { Score }
import ./slopes { season_on, zigzag }

fn bends_on(peak: Peak, presses: [Int]) -> List<Bend> {
  season = season_on(peak, presses)
  bends_of(season.trail, season.last_month())
}

fn costs(bends: [Bend]) -> List<(Int, Int, Int)> {
  bends.map(bend => (bend.steps(:bypassed), bend.steps(:buried), bend.steps(:washed_out)))
}

const harmless = (0, 0, 0)

test "three of the first trail's eight bends cost it steps" {
  bends = bends_on(:larch, [8, 16, 25])
  expect bends.map(bend => bend.row) == [8, 16, 25, 58, 99, 127, 143, 151]
  expect costs(bends)
    == [harmless, (13, 1, 1), harmless, (29, 3, 4), harmless, (26, 1, 3), harmless, harmless]
  expect costliest(bends) == 3
}

test "of two bends that cost the most, the lower counts as the costliest" {
  bends = bends_on(:larch, [15])
  expect bends.map(bend => bend.row) == [15, 54, 95, 124, 142, 151]
  expect bends.map(bend => bend.losses.size) == [18, 35, 0, 35, 0, 2]
  expect costliest(bends) == 1
}

test "on Cinder Cone, stones are charged to bends far above where they stopped" {
  expect costs(bends_on(:cinder, [135]))
    == [(14, 2, 1), (33, 0, 4), (24, 2, 2), (9, 1, 2), (2, 2, 0), (10, 3, 0), harmless, harmless]
}

// Looks outward from a row, below it before above it.
fn first_outward(from: Int, is_wanted: fn(Int) -> Bool) -> Int? {
  for gap in 0..grid.rows {
    if is_wanted(from - gap) { return from - gap }
    if is_wanted(from + gap) { return from + gap }
  }

  none
}

// The rules again, one row and one stone at a time.
fn expected_hairpin(trail: Trail, month: Month, step: Spot) -> Int? {
  var stones_here = 0
  for stone in month.rockfall.stones {
    if stone.has_fallen or stone.path.last() != step { continue }
    stones_here += 1
    if stones_here == 2 {
      return first_outward(stone.path[0].row, row => trail.turns_at(row))
    }
  }

  if month.ground.at(step).is_washed_out {
    for row in step.row + 1..grid.rows {
      if trail.turns_at(row) { return row }
    }

    return first_outward(grid.top_row, row => trail.turns_at(row))
  }

  skips = month.walks
    .flat_map(walk => walk.taken)
    .map(cut => cut.path[1..cut.path.size - 1].map(spot => Int(spot.row)))
    .filter(rows => rows.has(step.row))
  if skips.size < 13 { return none }
  first_outward(step.row, row => trail.turns_at(row) and skips.any(rows => rows.has(row)))
}

fn check_charges(peak: Peak, presses: [Int]) {
  season = season_on(peak, presses)
  (trail, month) = (season.trail, season.last_month())
  bends = bends_of(trail, month)
  for step in trail.steps {
    charged = bends.filter(bend => bend.losses.any(loss => loss.row == step.row))
    expect charged.size <= 1 and charged.first()?.row == expected_hairpin(trail, month, step)
  }

  for fate in [Fate.bypassed, Fate.buried, Fate.washed_out] {
    expect bends.sum(bend => bend.steps(fate)) == Score(trail, month).steps(fate)
  }
}

test "whatever the turns, each lost step is charged once, to the bend that the rules name" (
  peak: Peak,
  presses: List<Row>,
) {
  set_time_limit(2m)
  check_charges(peak, presses.map(row => Int(row)))
}

test "even zigzags, which are full of ties, are charged as the rules say" {
  set_time_limit(2m)
  check_charges(each(Peak.all), zigzag(each(1, 2, 6, 12, 20)))
}
