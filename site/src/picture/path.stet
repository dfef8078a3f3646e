// The trail, and the way from one point on a path to the next.
import browser
import math
import ../rules/grid { Column, Spot }
import ./colors { color_of }
import ./layout { Point, point_of }
import ./pen { Pen, line, polygon }

pub const edge_color = "#5b3a1e"

// `steps` may be fractional, and stops at the path's ends.
pub fn point_along(points: [Point], steps: F64) -> Point {
  whole = steps.floor().to_int_clamped(0, points.size - 1)
  points[whole].toward(points[min(whole + 1, points.size - 1)], max(steps - F64(whole), 0.0))
}

// A path over open ground jumps a whole column at a time, so this rounds off its corners.
pub fn smoothed(path: [Spot]) -> List<Point> {
  List.filled_by(path.size, i => {
    reach = min(2, min(i, path.size - 1 - i))
    near = path[i - reach..=i + reach]
    Point {
      x: math.sum_of(near, spot => point_of(spot).x) / F64(near.size),
      y: point_of(path[i]).y,
    }
  })
}

pub fn draw_tread(pen: Pen, points: [Point]) {
  line(pen, points, edge_color, 7.5)
  line(pen, points, color_of(:in_use), 4.5)
}

// Paints over one step of the trail, from halfway back to the step before to halfway to the next.
pub fn mark_step(pen: Pen, points: [Point], row: Int, color: Str, thickness: F64 = 4.5) {
  pen.line_cap = :butt
  stretch = [
    point_along(points, F64(row) - 0.53),
    points[row],
    point_along(points, F64(row) + 0.53),
  ]
  line(pen, stretch, color, thickness)
  pen.line_cap = :round
}

// An earlier trail, which is dashed so that it can't be taken for the one that's being dug.
pub fn draw_old_line(pen: Pen, columns: [Column]) {
  points = List.filled_by(columns.size, row => point_of(Spot { column: columns[row], row }))
  pen.set_line_dash([5.0, 7.0])
  line(pen, points, "#16241f80", 3.6)
  line(pen, points, "#ffffff", 1.6)
  pen.set_line_dash(List<F64>())
}

pub fn draw_signpost(pen: Pen, trailhead: Point) {
  base = trailhead.moved(-50.0, 13.0)
  line(pen, [base, base.moved(0.0, -18.0)], edge_color, 2.2)
  arrow = [(-8.0, -19.0), (6.0, -19.0), (10.0, -15.5), (6.0, -12.0), (-8.0, -12.0)]
  polygon(pen, arrow.map(((dx, dy)) => base.moved(dx, dy)), "#f4c542")
}

// `raised` goes from 0 to 1 as the flag is run up its pole.
pub fn draw_flag(pen: Pen, base: Point, raised: F64) {
  line(pen, [base, base.moved(0.0, -42.0)], "#3a2a1c", 2.0)
  top = base.moved(1.0, -16.0 - 26.0 * raised)
  polygon(pen, [top, top.moved(24.0, 7.0), top.moved(0.0, 14.0)], "#e2492f")
}
