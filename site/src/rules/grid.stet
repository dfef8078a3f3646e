// The mountainside is a grid that's seen from the valley, with row 0 along its foot. A cell is
// three times as wide as it is tall, so a diagonal step is a gentle traverse and a step straight up
// is steep.

pub const columns = 53
pub const rows = 156
pub const top_row = rows - 1

pub type Column = Int where 0 <= it < columns
pub type Row = Int where 0 <= it < rows

pub data Spot { column: Column, row: Row }

// Returns how far it is across the map, in centimeters, from a spot to its neighbor in the next
// row. The cells are 6 m by 2 m.
pub fn run_between(from: Spot, to: Spot) -> Int {
  // It's the straight line between the middles of the two cells, rounded down.
  spec across = 600 * (to.column - from.column)
  claim if across.abs() <= 600 {
    result > 0 and result * result <= across * across + 200 * 200 < (result + 1) * (result + 1)
  }

  if from.column == to.column { 200 } else { 632 }
}

// Whether it touches the other spot from the row below.
pub spec fn Spot.is_just_below(self, other: Spot) -> Bool {
  @row == other.row - 1 and (@column - other.column).abs() <= 1
}

// Whether each spot is in the row above the one before it, and touches it.
pub spec fn is_unbroken_climb(path: [Spot]) -> Bool {
  every i in 1..path.size { path[i - 1].is_just_below(path[i]) }
}

// Returns the two or three spots that touch this one from below, or none at the foot of the slope.
pub fn Spot.below(self) -> List<Spot> {
  claim every spot: Spot { result.has(spot) == spot.is_just_below(self) }

  if @row == 0 { return [] }
  var spots: List<Spot> = [Spot { column: @column, row: @row - 1 }]
  if @column > 0 { spots.push(Spot { column: @column - 1, row: @row - 1 }) }
  if @column < columns - 1 { spots.push(Spot { column: @column + 1, row: @row - 1 }) }
  spots
}

// Where a spot's cell is in a list that has a cell for every spot, a row at a time from the bottom.
pub fn Spot.index(self) -> Int {
  // No two spots share a cell.
  claim 0 <= result < cell_count and result / columns == @row and result % columns == @column

  @row * columns + @column
}

pub const cell_count = columns * rows

pub fn all_spots() -> List<Spot> {
  claim result.size == cell_count
  claim every index, spot in result { spot.index() == index }

  List.filled_by(cell_count, index => Spot { column: index % columns, row: index / columns })
}
