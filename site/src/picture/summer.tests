import ../rules/peaks { Peak, half_width }
import ../rules/slopes { season_on }
import ./layout { column_width, foot, row_height }

// The picture rounds off a hiker's path, and shows them between its steps.
test "a hiker is drawn on the mountain all the way up" {
  presses: List<Int> = each([], [41, 68, 100, 138, 141])
  for walk in season_on(each(Peak.all), presses).last_month().walks {
    for half_steps in 0..=2 * grid.top_row {
      feet = place_of(walk, F64(half_steps) / 2.0)
      expect feet.y == foot - F64(half_steps) / 2.0 * row_height
      expect (feet.x - width / 2.0).abs() <= (F64(half_width(half_steps / 2)) + 0.5) * column_width
    }
  }
}
