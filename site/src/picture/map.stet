// A survey, drawn over the mountain: the shortcuts, the gullies and what has become of the trail.
import browser
import ../rules/bends { Bend }
import ../rules/ground { Ground }
import ../rules/rain { real_gully }
import ../rules/survey { Survey, Track }
import ../rules/trail { Trail }
import ./colors { bend_color, color_of, gully_bank_color, gully_color, track_color }
import ./layout { Point, point_of }
import ./path { draw_flag, draw_signpost, draw_tread, mark_step, smoothed }
import ./pen { Pen, line, polygon, ring }
import ./rubble

pub fn draw_survey(pen: Pen, survey: Survey, chosen: read Bend?) {
  draw_tracks(pen, survey.tracks)
  draw_gullies(pen, survey.tracks, survey.ground, survey.ground, 1.0)
  if chosen is some(bend) { draw_bend(pen, survey.trail, bend) }
  draw_trail(pen, survey)
  for number, stone in survey.rockfall.stones {
    rubble.draw_stone(pen, stone, number, rubble.rows_to_roll(stone))
  }
}

// Rings a hairpin and outlines its steps. This goes under the trail, so it hides none of its
// colors.
fn draw_bend(pen: Pen, trail: Trail, bend: Bend) {
  points = trail.steps.map(step => point_of(step))
  ring(pen, points[bend.row], 22.0, "#16241f", 9.0)
  ring(pen, points[bend.row], 22.0, bend_color, 5.0)
  for loss in bend.losses {
    mark_step(pen, points, loss.row, bend_color, thickness: 15.0)
  }
}

// Returns the position of the bend whose hairpin is drawn closest to a point of the picture.
pub fn closest_bend(trail: Trail, bends: [Bend], point: Point) -> Int {
  distances = bends.map(bend => point_of(trail.steps[bend.row]).distance_to(point))
  var closest = 0
  for position, distance in distances {
    if distance < distances[closest] { closest = position }
  }

  closest
}

// The more hikers have taken a shortcut, the plainer it is.
pub fn draw_tracks(pen: Pen, tracks: [Track]) {
  for track in tracks {
    pen.global_alpha = min(0.25 + 0.07 * F64(track.hikers), 0.9)
    line(pen, smoothed(track.path), track_color, min(2.0 + 0.3 * F64(track.hikers), 9.0))
  }

  pen.global_alpha = 1
}

// Draws the gullies `share` of the way from their depth in one ground to their depth in the other.
pub fn draw_gullies(pen: Pen, tracks: [Track], before: Ground, after: Ground, share: F64) {
  for track in tracks {
    depths = track.path.map(
      spot => F64(before.at(spot).gully) * (1.0 - share) + F64(after.at(spot).gully) * share
    )
    if depths.all(depth => depth < F64(real_gully)) { continue }
    points = smoothed(track.path)
    polygon(pen, channel(points, depths, 0.045), gully_bank_color)
    polygon(pen, channel(points, depths, 0.02), gully_color)
  }
}

// The outline of a ragged channel that's wider where it's deeper.
fn channel(points: [Point], depths: [F64], spread: F64) -> List<Point> {
  var left = List<Point>(), right = List<Point>()
  for i, point in points {
    middle = point.moved((point.y * 0.9).sin() * 1.1, 0.0)
    left.push(middle.moved(-depths[i] * spread, 0.0))
    right.push(middle.moved(depths[i] * spread, 0.0))
  }

  left + right.reversed()
}

pub fn draw_trail(pen: Pen, survey: Survey) {
  points = survey.trail.steps.map(step => point_of(step))
  draw_signpost(pen, points[0])
  draw_tread(pen, points)
  for row, fate in survey.score.fates {
    if fate != :in_use { mark_step(pen, points, row, color_of(fate)) }
  }

  draw_flag(pen, points[points.size - 1], 1.0)
}
