// What's drawn over the mountain while the season plays out.
import browser
import ../rules/calendar { Day }
import ../rules/grid
import ../rules/hikers { Walk }
import ../rules/survey { Survey }
import ./colors { shirt_of, track_color }
import ./layout { Point, height, point_of, width }
import ./map { draw_gullies, draw_tracks, draw_trail }
import ./path { point_along, smoothed }
import ./pen { Pen, line, wash }
import ./people { draw_person }
import ./rubble { draw_stone, rolled_in_storm, rows_to_roll }

// `before` and `after` are the surveys from the two ends of the month.
pub fn draw_day(pen: Pen, day: Day, walks: [Walk], before: Survey, after: Survey) {
  draw_tracks(pen, if day.storm > 0.0 { after.tracks } else { before.tracks })
  if day.storm == 0.0 {
    for place, walk in walks {
      draw_footprints(pen, walk, steps_walked(day, place, walks.size))
    }
  }

  draw_gullies(pen, after.tracks, before.ground, after.ground, min(day.storm * 2.0, 1.0))
  draw_trail(pen, if day.storms_past() > day.month { after } else { before })
  draw_stones(pen, day, before, after)
  if day.storm > 0.0 {
    draw_storm(pen, day.storm)
  } else {
    for place, walk in walks { draw_hiker(pen, walk, steps_walked(day, place, walks.size)) }
  }
}

// The hikers set out one by one over the first part of the month, and the last is up as it ends.
fn steps_walked(day: Day, place: Int, party_size: Int) -> F64 {
  departure = 0.35 * F64(place) / F64(party_size)
  (day.hiking - departure) / 0.65 * F64(grid.top_row)
}

fn draw_footprints(pen: Pen, walk: Walk, steps: F64) {
  pen.global_alpha = 0.3
  for cut in walk.taken {
    done = (steps - F64(cut.from)).to_int_clamped(0, cut.path.size - 1)
    if done > 0 { line(pen, smoothed(cut.path)[..=done], track_color, 3.0) }
  }

  pen.global_alpha = 1
}

fn draw_hiker(pen: Pen, walk: Walk, steps: F64) {
  if not (0.0 < steps < F64(grid.top_row)) { return }
  feet = place_of(walk, steps)
  facing = if feet.x < place_of(walk, steps - 0.3).x { -1.0 } else { 1.0 }
  pen.save()
  pen.translate(feet.x, feet.y)
  pen.scale(0.8, 0.8)
  draw_person(pen, Point { x: 0.0, y: 0.0 }, facing, steps * 0.3, shirt_of(walk.hiker.kind))
  pen.restore()
}

fn place_of(walk: Walk, steps: F64) -> Point {
  if walk.taken.first_where(cut => F64(cut.from) < steps < F64(cut.to)) is some(cut) {
    return point_along(smoothed(cut.path), steps - F64(cut.from))
  }

  point_along(walk.path.map(spot => point_of(spot)), steps)
}

fn draw_stones(pen: Pen, day: Day, before: Survey, after: Survey) {
  for number, stone in after.rockfall.stones {
    if number < before.rockfall.dislodged() {
      draw_stone(pen, stone, number, rows_to_roll(stone))
    } else if rolled_in_storm(stone, day) is some(rolled) {
      draw_stone(pen, stone, number, rolled)
    }
  }
}

fn draw_storm(pen: Pen, storm: F64) {
  pen.global_alpha = min(min(storm, 1.0 - storm) * 5.0, 1.0)
  wash(pen, 0.0, "#1c2438d0", 420.0, "#1c243850")
  for drop in 0..170 {
    x = (F64(drop) * 0.618).floor_mod(1.0) * (width + 160.0)
    y = (F64(drop * drop) * 0.377 + storm * 3.0).floor_mod(1.0) * height
    top = Point { x: x - y * 0.2, y }
    line(pen, [top, top.moved(-4.0, 20.0)], "#d6e8ff99", 1.2)
  }

  pen.global_alpha = 1
}
