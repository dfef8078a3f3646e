// What's drawn over the mountain while the crew is at work.
import browser
import ../rules/climb { Climb }
import ../rules/effort { is_buried }
import ../rules/grid { Spot, top_row }
import ../rules/peaks
import ./colors { color_of }
import ./layout { Point, column_width, point_of, row_height }
import ./path { draw_flag, draw_signpost, draw_tread, mark_step, point_along }
import ./pen { Pen, disc }
import ./people { draw_digger }
import ./rubble { draw_stone, has_landed, rolled_in_climb, rows_to_roll }

// `progress` is how many steps the crew has had time for, and goes on past the summit. The first
// `kept_stones` stones are from an earlier try, so they've already stopped.
pub fn draw_climb(pen: Pen, climb: Climb, progress: F64, kept_stones: Int) {
  points = climb.trail.steps.map(step => point_of(step))
  reached = min(progress, F64(top_row))
  dug = points[..=reached.floor().to_int_clamped(0, points.size - 1)]
  draw_signpost(pen, points[0])
  draw_tread(pen, dug + [point_along(points, reached)])
  draw_rockfall(pen, climb, points, progress, kept_stones)
  if progress >= F64(top_row) {
    draw_flag(pen, points[top_row], min((progress - reached) / 5.0, 1.0))
  } else {
    draw_stakes(pen, climb)
  }

  draw_crew(pen, points, reached)
}

// A step isn't shown as buried while a stone is still on its way there.
fn draw_rockfall(pen: Pen, climb: Climb, points: [Point], progress: F64, kept_stones: Int) {
  stones = climb.rockfall.stones
  rolling =
    stones[kept_stones..].filter(stone => not has_landed(stone, rolled_in_climb(stone, progress)))
  for step in climb.trail.steps {
    if is_buried(climb.rockfall, step) and not rolling.any(stone => stone.end() == step) {
      mark_step(pen, points, step.row, color_of(:buried))
    }
  }

  for number, stone in stones {
    rolled = if number < kept_stones {
      rows_to_roll(stone)
    } else {
      rolled_in_climb(stone, progress)
    }

    draw_stone(pen, stone, number, rolled)
  }
}

// A line of stakes shows where the crew is heading, and swings round as soon as a turn is called.
fn draw_stakes(pen: Pen, climb: Climb) {
  (end, shift) = (climb.trail.end(), climb.next_heading().shift)
  for ahead in 1..=5 {
    (column, row) = (end.column + shift * ahead, end.row + ahead)
    if row > top_row or not peaks.is_on_mountain(column, row) { break }
    stake = point_of(Spot { column, row })
    disc(pen, stake, 4.2 - 0.35 * F64(ahead), path.edge_color)
    disc(pen, stake, 3.1 - 0.35 * F64(ahead), "#ffffff")
  }
}

fn draw_crew(pen: Pen, points: [Point], reached: F64) {
  for behind in [2.6, 1.3, 0.0] {
    steps = reached - behind
    if steps < 0.0 {
      draw_digger(pen, points[0].moved(steps * column_width, steps * -row_height), 1.0, steps)
    } else {
      // A digger who stands on a hairpin faces out of it.
      row = steps.floor().to_int_clamped(0, points.size - 2)
      facing = if points[row + 1].x < points[row].x { -1.0 } else { 1.0 }
      draw_digger(pen, point_along(points, steps), facing, steps)
    }
  }
}
