// The corners of a trail that could be cut.
import ./effort { Effort, effort_of }
import ./grid { Row, Spot, is_unbroken_climb }
import ./ground { Ground }
import ./peaks { is_on_mountain }
import ./stones { Rockfall }
import ./trail { Trail }

// A hiker can see the trail up to this many rows ahead.
const sight = 40

// A straight scramble from one step of the trail to a later one, with the effort of each way there.
pub data Shortcut { from: Int, to: Int, path: List<Spot>, scramble: Effort, by_trail: Effort }

// Whether it leaves this trail at one step, and goes over the mountain without a jump to where it
// next meets it.
pub spec fn Shortcut.fits(self, trail: Trail) -> Bool {
  0 <= @from < @to < trail.steps.size
    and @path.size == @to - @from + 1
    and @path[0] == trail.steps[@from]
    and @path[@to - @from] == trail.steps[@to]
    and is_unbroken_climb(@path)
    and (every spot in @path { is_on_mountain(spot.column, spot.row) })
    and every row in @from + 1..@to { @path[row - @from] != trail.steps[row] }
}

// Whether its efforts are those of this trail, on the ground as it is today.
pub spec fn is_true_to(
  shortcut: Shortcut,
  ground: Ground,
  rockfall: Rockfall,
  trail: Trail,
) -> Bool {
  shortcut.fits(trail)
    and shortcut.scramble == effort_of(ground, rockfall, shortcut.path)
    and shortcut.by_trail == effort_of(ground, rockfall, trail.steps[shortcut.from..=shortcut.to])
}

// Whether the later step is at most 40 rows ahead, the trail between the two keeps to one side of
// the straight line, and that line doesn't touch the sky.
spec fn is_corner_in_sight(trail: Trail, from: Int, to: Int) -> Bool {
  0 <= from
    and from + 2 <= to <= from + 40
    and to < trail.steps.size
    and keeps_to_one_side(trail, from, to)
    and keeps_to_mountain(trail, from, to)
}

spec fn keeps_to_one_side(trail: Trail, from: Int, to: Int) -> Bool {
  require 0 <= from < to < trail.steps.size

  (start, end) = (trail.steps[from], trail.steps[to])
  (every row in from + 1..to { trail.steps[row].column < column_on_line(start, end, row) })
    or (every row in from + 1..to { trail.steps[row].column > column_on_line(start, end, row) })
}

spec fn keeps_to_mountain(trail: Trail, from: Int, to: Int) -> Bool {
  require 0 <= from < to < trail.steps.size

  every row in from + 1..to {
    is_on_mountain(column_on_line(trail.steps[from], trail.steps[to], row), row)
  }
}

spec fn Shortcut.is_straight(self) -> Bool {
  every spot in @path {
    spot.column == column_on_line(@path[0], @path[@path.size - 1], spot.row)
  }
}

// Lists every corner that's in sight.
pub fn find_shortcuts(ground: Ground, rockfall: Rockfall, trail: Trail) -> List<Shortcut> {
  claim every cut in result { is_true_to(cut, ground, rockfall, trail) }
  claim every cut in result {
    is_corner_in_sight(trail, cut.from, cut.to) and cut.is_straight()
  }

  claim every from in 0..trail.steps.size {
    every to in 0..trail.steps.size {
      if is_corner_in_sight(trail, from, to) {
        any cut in result { cut.from == from and cut.to == to }
      }
    }
  }

  var found = List<Shortcut>()
  for from in 0..trail.steps.size {
    for to in from + 2..min(from + sight + 1, trail.steps.size) {
      if cuts_corner(trail, from, to) { found.push(measure(ground, rockfall, trail, from, to)) }
    }
  }

  found
}

fn measure(ground: Ground, rockfall: Rockfall, trail: Trail, from: Int, to: Int) -> Shortcut {
  proved require is_corner_in_sight(trail, from, to)
  claim result.from == from and result.to == to and result.is_straight()
  claim is_true_to(result, ground, rockfall, trail)

  prove every row in from..=to {
    (trail.steps[row].column - trail.steps[from].column).abs() <= row - from
  }

  path = line(trail.steps[from], trail.steps[to])
  prove every spot in path { is_on_mountain(spot.column, spot.row) }
  prove every row in from + 1..to { path[row - from] != trail.steps[row] }

  scramble = effort_of(ground, rockfall, path)
  by_trail = effort_of(ground, rockfall, trail.steps[from..=to])
  Shortcut { from, to, path, scramble, by_trail }
}

// A line cuts a corner if it stays on the mountain, and the trail keeps to one side of it all the
// way.
fn cuts_corner(trail: Trail, from: Int, to: Int) -> Bool {
  proved require 0 <= from < to < trail.steps.size
  claim result == (keeps_to_one_side(trail, from, to) and keeps_to_mountain(trail, from, to))

  var previous_gap = 0
  for row in from + 1..to {
    invariant (previous_gap == 0) == (row == from + 1)
    invariant every earlier in from + 1..row {
      on_line = column_on_line(trail.steps[from], trail.steps[to], earlier)
      is_on_mountain(on_line, earlier)
        and if previous_gap < 0 {
          trail.steps[earlier].column < on_line
        } else {
          trail.steps[earlier].column > on_line
        }
    }

    column = column_on_line(trail.steps[from], trail.steps[to], row)
    if not is_on_mountain(column, row) { return false }
    gap = trail.steps[row].column - column
    if gap == 0 or gap * previous_gap < 0 { return false }
    previous_gap = gap
  }

  true
}

// Returns a spot in each row from `start` to `end`.
fn line(start: Spot, end: Spot) -> List<Spot> {
  proved require start.row < end.row and (end.column - start.column).abs() <= end.row - start.row
  claim result.size == end.row - start.row + 1
    and result[0] == start
    and result[result.size - 1] == end
  claim is_unbroken_climb(result)
  claim every i, spot in result {
    spot.row == start.row + i and spot.column == column_on_line(start, end, spot.row)
  }

  prove every row in start.row..end.row {
    (column_on_line(start, end, row + 1) - column_on_line(start, end, row)).abs() <= 1
  } by {
    line_shifts_by_one_at_most(start, end, row)
  }

  List.filled_by(end.row - start.row + 1, i => {
    row = start.row + i
    Spot { column: column_on_line(start, end, row), row }
  })
}

fn column_on_line(start: Spot, end: Spot, row: Int) -> Int {
  // It's within half a column of the true line.
  spec rise = end.row - start.row
  claim if rise > 0 {
    2 * ((result - start.column) * rise - (end.column - start.column) * (row - start.row)).abs()
      <= rise
  }

  height = end.row - start.row
  across = (end.column - start.column) * (row - start.row)
  start.column + (2 * across + height).floor_div(2 * height)
}

proof fn line_shifts_by_one_at_most(start: Spot, end: Spot, row: Row) {
  require start.row <= row < end.row and (end.column - start.column).abs() <= end.row - start.row

  claim (column_on_line(start, end, row + 1) - column_on_line(start, end, row)).abs() <= 1
}
