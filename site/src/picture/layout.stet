// Where things are in the picture, which is measured in its own units whatever the screen's size.
import ../rules/grid { Spot }
import ../rules/peaks { middle_column }

pub const width = 640.0
pub const height = 800.0

// The canvas has this many pixels to a unit, so that it's sharp on a dense screen or zoomed in.
pub const density = 2.0

pub const column_width = 12.0
pub const row_height = 4.0

// This is the level of the bottom row. The valley is below it.
pub const foot = 736.0

pub data Point { x: F64, y: F64 }

pub fn Point.moved(self, dx: F64, dy: F64) -> Point { Point { x: @x + dx, y: @y + dy } }

pub fn Point.toward(self, other: Point, share: F64) -> Point {
  @moved((other.x - @x) * share, (other.y - @y) * share)
}

pub fn Point.distance_to(self, other: Point) -> F64 { (other.x - @x).hypot(other.y - @y) }

pub fn point_of(spot: Spot) -> Point {
  Point {
    x: width / 2.0 + F64(spot.column - middle_column) * column_width,
    y: foot - F64(spot.row) * row_height,
  }
}
