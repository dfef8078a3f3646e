// The path that the crew has dug so far.
import ./grid { Column, Spot, rows }
import ./peaks { is_on_mountain, middle_column }

pub table Heading | shift: Int {
  left            | -1
  right           | 1
}

pub fn Heading.reversed(self) -> Heading {
  if self == :left { :right } else { :left }
}

// A trail has one step in each row, so a step's number is its row.
pub type Trail { pub readonly steps: List<Spot> }
  claim 2 <= @steps.size <= rows
  claim every row, step in @steps { step.row == row and is_on_mountain(step.column, row) }
  // Every trail sets off from the same trailhead, to the right.
  claim @steps[0].column == middle_column and @steps[1].column == middle_column + 1
  // It's unbroken, and always goes across the slope.
  claim every row in 1..@steps.size { (@steps[row].column - @steps[row - 1].column).abs() == 1 }

pub fn Trail.new() -> Trail {
  Trail {
    steps: [Spot { column: middle_column, row: 0 }, Spot { column: middle_column + 1, row: 1 }],
  }
}

// Returns the finished trail that has this column in each row, or none if no crew could have dug
// it.
pub fn Trail.with_columns(columns: [Column]) -> Trail? {
  claim if result is some(trail) { trail.is_finished() and trail.columns() == columns }
  claim every dug: Trail {
    if dug.is_finished() and dug.columns() == columns { result is not none }
  }

  var trail = Trail()
  if columns.size != rows or columns[..2] != trail.columns() { return none }
  for row in 2..rows {
    heading = if columns[row] > columns[row - 1] { Heading.right } else { Heading.left }
    if columns[row] != columns[row - 1] + heading.shift or not trail.has_room(heading) {
      return none
    }

    trail.extend(heading)
  }

  trail
}

pub fn Trail.end(self) -> Spot { @steps[@steps.size - 1] }

pub fn Trail.columns(self) -> List<Column> { @steps.map(step => step.column) }

pub spec fn Trail.has(self, spot: Spot) -> Bool {
  spot.row < @steps.size and @steps[spot.row] == spot
}

pub fn Trail.is_finished(self) -> Bool { @steps.size == rows }

// Which way the latest step went.
pub fn Trail.heading(self) -> Heading {
  if @end().column > @steps[@steps.size - 2].column { :right } else { :left }
}

pub fn Trail.has_room(self, heading: Heading) -> Bool {
  not @is_finished() and is_on_mountain(@end().column + heading.shift, @steps.size)
}

pub fn Trail.extend(edit self, heading: Heading) {
  proved require @has_room(heading)
  claim @steps.size == old @steps.size + 1 and @steps[..@steps.size - 1] == old @steps
  claim @heading() == heading

  @steps.push(Spot { column: @end().column + heading.shift, row: @steps.size })
}

pub fn Trail.turns_at(self, row: Int) -> Bool {
  0 < row < @steps.size - 1 and @steps[row - 1].column == @steps[row + 1].column
}

pub fn Trail.hairpins(self) -> Int { @steps.count(step => @turns_at(step.row)) }

pub fn Trail.hairpin_rows(self) -> List<Int> {
  claim every row: Int { result.has(row) == @turns_at(row) }
  claim every i in 1..result.size { result[i - 1] < result[i] }

  List.filled_by(@steps.size, row => row).filter(row => @turns_at(row))
}
