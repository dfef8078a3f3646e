import ./grid { Row }
import ./slopes { climb_on, zigzag }

fn trail_of(presses: [Int]) -> Trail { climb_on(:forest, presses).trail }

test "any trail that a crew digs can be read back from its columns" (presses: List<Row>) {
  trail = trail_of(presses.map(row => Int(row)))
  expect Trail.with_columns(trail.columns()) == trail
}

test "a line that jumps, or goes straight up, is refused in any row" {
  var columns = trail_of(zigzag(1)).columns()
  row = each(1..rows)
  columns[row] = columns[row - 1] + each(-5, -2, 0, 2, 5)
  expect Trail.with_columns(columns) is none
}

test "an unbroken line is refused if it starts wrongly, stops short or leaves the mountain" {
  columns = trail_of(zigzag(1)).columns()
  expect columns[..3] == [26, 27, 26] and Trail.with_columns(columns) is not none
  expect Trail.with_columns([28] + columns[1..]) is none
  expect Trail.with_columns([26, 25] + columns[2..]) is none
  expect Trail.with_columns(columns[..155]) is none and Trail.with_columns([]) is none
  expect Trail.with_columns(columns[..154] + [28, 29]) is none
  expect Trail.with_columns(columns[..154] + [28, 27]) is not none
}
