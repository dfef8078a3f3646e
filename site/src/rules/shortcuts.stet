// The corners of a trail that could be cut.
import ./effort { Effort, effort_of }
import ./grid { Spot }
import ./ground { Ground }
import ./stones { Rockfall }
import ./trail { Trail }

// A hiker can see the trail up to this many rows ahead.
const sight = 40

// A straight scramble from one step of the trail to a later one, with the effort of each way there.
pub data Shortcut { from: Int, to: Int, path: List<Spot>, scramble: Effort, by_trail: Effort }

// Whether it leaves this trail at one step, and comes back to it at a later one.
pub spec fn Shortcut.fits(self, trail: Trail) -> Bool {
  0 <= @from < @to < trail.steps.size
    and @path.size == @to - @from + 1
    and @path[0] == trail.steps[@from]
    and @path[@to - @from] == trail.steps[@to]
}

// Whether its efforts are those of this trail, on the ground as it is today.
pub spec fn is_true_to(
  shortcut: Shortcut,
  ground: Ground,
  rockfall: Rockfall,
  trail: Trail,
) -> Bool {
  shortcut.fits(trail)
    and shortcut.scramble == effort_of(ground, rockfall, shortcut.path)
    and shortcut.by_trail == effort_of(ground, rockfall, trail.steps[shortcut.from..=shortcut.to])
}

// Lists every corner that's in sight.
pub fn find_shortcuts(ground: Ground, rockfall: Rockfall, trail: Trail) -> List<Shortcut> {
  claim every shortcut in result { is_true_to(shortcut, ground, rockfall, trail) }

  var found = List<Shortcut>()
  for from in 0..trail.steps.size {
    for to in from + 2..min(from + sight + 1, trail.steps.size) {
      if not cuts_corner(trail, from, to) { continue }
      path = line(trail.steps[from], trail.steps[to])
      scramble = effort_of(ground, rockfall, path)
      by_trail = effort_of(ground, rockfall, trail.steps[from..=to])
      found.push(Shortcut { from, to, path, scramble, by_trail })
    }
  }

  found
}

// A line cuts a corner if the trail keeps to one side of it all the way.
fn cuts_corner(trail: Trail, from: Int, to: Int) -> Bool {
  var previous_gap = 0
  for row in from + 1..to {
    gap = trail.steps[row].column - column_on_line(trail.steps[from], trail.steps[to], row)
    if gap == 0 or gap * previous_gap < 0 { return false }
    previous_gap = gap
  }

  true
}

// Returns a spot in each row from `start` to `end`.
fn line(start: Spot, end: Spot) -> List<Spot> {
  proved require start.row < end.row
  claim result.size == end.row - start.row + 1
    and result[0] == start
    and result[result.size - 1] == end

  List.filled_by(end.row - start.row + 1, i => {
    row = start.row + i
    Spot { column: column_on_line(start, end, row), row }
  })
}

fn column_on_line(start: Spot, end: Spot, row: Int) -> Int {
  height = end.row - start.row
  across = (end.column - start.column) * (row - start.row)
  start.column + (2 * across + height).floor_div(2 * height)
}
