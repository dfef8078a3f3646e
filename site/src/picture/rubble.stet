// Stones as they roll and where they lie. Each one replays the path that the rules gave it.
import browser
import ../rules/calendar { Day, steps_per_second, storm_seconds, summit_rest }
import ../rules/grid { top_row }
import ../rules/stones { Stone }
import ./layout { Point, foot, point_of }
import ./path { point_along, smoothed }
import ./pen { Pen, oval, polygon }

// A stone that falls off the bottom goes this many rows further, into the river.
const rows_to_river = 8.0

// A storm loosens its stones once this share of it has passed.
const loosening_share = 0.25

// A stone lands at least this many seconds before the summit's rest or its storm is over. That's
// longer than the game lets a frame take, so it's always seen to land.
const spare_seconds = 0.3

// How many rows one of the crew's stones has rolled. It came loose as they left the row where its
// path begins.
pub fn rolled_in_climb(stone: Stone, progress: F64) -> F64 {
  row = F64(stone.path[0].row)
  allowed = (F64(top_row) + summit_rest - row) / steps_per_second - spare_seconds
  rows_rolled(stone, max(progress - row, 0.0) / steps_per_second, allowed)
}

// The same for a stone from this month's storm, which rolls twice as fast. It's none until the
// stone comes loose.
pub fn rolled_in_storm(stone: Stone, day: Day) -> F64? {
  if day.storm <= loosening_share { return none }
  allowed = (1.0 - loosening_share) * storm_seconds - spare_seconds
  rows_rolled(stone, (day.storm - loosening_share) * storm_seconds * 2.0, allowed * 2.0)
}

// Each stone has its own pace, so that those from one hairpin string out as they fall. If that
// wouldn't land it within the seconds that are allowed, it goes just fast enough all the way.
fn rows_rolled(stone: Stone, seconds: F64, allowed: F64) -> F64 {
  own_pace = 1.1 + 0.8 * quirk(stone.path.sum(spot => Int(spot.column)), 0.618)
  pace = max(own_pace, rows_to_roll(stone) / rows_at_unit_pace(allowed))
  min(pace * rows_at_unit_pace(seconds), rows_to_roll(stone))
}

fn rows_at_unit_pace(seconds: F64) -> F64 { seconds * (9.0 + 13.0 * seconds) }

pub fn rows_to_roll(stone: Stone) -> F64 {
  F64(stone.path.size - 1) + if stone.has_fallen { rows_to_river } else { 0.0 }
}

pub fn has_landed(stone: Stone, rolled: F64) -> Bool { rolled >= rows_to_roll(stone) }

// `number` gives each stone a size and a place in its cell that stay the same from frame to frame.
pub fn draw_stone(pen: Pen, stone: Stone, number: Int, rolled: F64) {
  scatter = min(rolled / 2.0, 1.0)
  at = place_after(stone, rolled)
    .moved(quirk(number, 0.618) * 10.0 * scatter, quirk(number, 0.755) * 3.0 * scatter)
  size = 2.9 + quirk(number, 0.414) * 1.4
  tilt = F64(number) + rolled
  if not has_landed(stone, rolled) {
    oval(pen, at.moved(0.0, -7.0), size, 7.0, "#fff3dc70")
  } else if at.y > foot + 20.0 {
    oval(pen, at.moved(0.0, 1.5), size + 4.0, 2.6, "#ffffff80")
  }

  polygon(pen, chip(at, size + 1.2, tilt), "#38201a")
  polygon(pen, chip(at, size, tilt), if number % 3 == 0 { "#dda27c" } else { "#bd7450" })
}

fn chip(center: Point, size: F64, tilt: F64) -> List<Point> {
  [0.0, 1.1, 2.6, 3.6, 5.1].map(
    corner => center.moved((corner + tilt).cos() * size, (corner + tilt).sin() * size * 0.85)
  )
}

fn place_after(stone: Stone, rolled: F64) -> Point {
  past_end = rolled - F64(stone.path.size - 1)
  if past_end < 0.0 { return point_along(smoothed(stone.path), rolled) }
  point_of(stone.end()).moved(0.0, past_end * layout.row_height)
}

// Spreads whole numbers evenly from -0.5 to 0.5, in an order that depends on `step`.
fn quirk(number: Int, step: F64) -> F64 { (F64(number) * step).floor_mod(1.0) - 0.5 }
