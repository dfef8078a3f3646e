// The mountain before anyone has touched it. It's painted once, and copied for each frame.
import browser
import random { Rng }
import ../rules/grid { Spot, all_spots, columns, rows, top_row }
import ../rules/ground { Cover, Ground }
import ../rules/peaks { Peak }
import ./backdrop
import ./canvases { draw_painting }
import ./layout { Point, column_width, foot, point_of, row_height, width }
import ./moods { Mood, mood_of }
import ./pen { Pen, line, outline, oval, polygon, wash }

pub fn draw(pen: Pen, peak: Peak) {
  draw_painting(pen, peak.name, blank => draw_scene(blank, peak))
}

fn draw_scene(pen: Pen, peak: Peak) {
  (ground, mood) = (peak.ground(), mood_of(peak))
  var rng = random.new(peak.seed)
  backdrop.draw_distance(pen, mood, edit rng)

  pen.save()
  outline(pen, silhouette(edit rng))
  pen.clip()
  wash(pen, 120.0, mood.high_grass, foot, mood.valley_grass)
  draw_patches(pen, ground, edit rng)
  draw_contours(pen, ground)
  draw_snowcap(pen)
  draw_shadows(pen, edit rng)
  pen.restore()

  backdrop.draw_valley(pen, mood)

  // Going from the top down puts each tree or rock in front of those behind it.
  for spot in reverse all_spots() {
    for center in places_of(spot) {
      draw_detail(pen, ground.at(spot).cover, scattered(center, edit rng), mood, edit rng)
    }
  }
}

// The outline is a little outside the cells that the crew can reach, and runs off the picture's
// sides.
fn silhouette(edit rng: Rng) -> List<Point> {
  var left = List<Point>(), right = List<Point>()
  for row in -4..rows by 6 {
    below_top = F64(top_row - row)
    reach = min(2.6 + below_top / 3.0, 8.6 + below_top / 6.0) * column_width
    y = foot - F64(row) * row_height
    left.push(Point { x: width / 2.0 - reach - rng.float() * 13.0, y })
    right.push(Point { x: width / 2.0 + reach + rng.float() * 13.0, y })
  }

  top = point_of(Spot { column: peaks.middle_column, row: top_row })
  left
    + [
      top.moved(-28.0, -6.0), top.moved(-2.0, -20.0), top.moved(10.0, -12.0), top.moved(29.0, -5.0),
    ]
    + right.reversed()
}

// Where the mountain is wider than the picture, its last cell is repeated out to the frame.
fn places_of(spot: Spot) -> List<Point> {
  (center, offset) = (point_of(spot), spot.column - peaks.middle_column)
  if offset.abs() != peaks.half_width(0) or spot.row > 48 { return [center] }
  [center, center.moved(F64(offset).sign() * column_width, 0.0)]
}

fn scattered(center: Point, edit rng: Rng) -> Point {
  center.moved((rng.float() - 0.5) * column_width, (rng.float() - 0.5) * row_height)
}

table floor_color(cover: Cover) -> Str? {
  :scree  => "#c3bbb0"
  :forest => "#2c5238"
  :crag   => "#5d5868"
  else    => none
}

// Overlapping blots hide the corners of the cells.
fn draw_patches(pen: Pen, ground: Ground, edit rng: Rng) {
  for cover in [Cover.scree, Cover.forest, Cover.crag] {
    color = floor_color(cover) else continue
    for spot in all_spots() {
      if ground.at(spot).cover != cover { continue }
      is_at_edge = (spot.column - peaks.middle_column).abs() == peaks.half_width(spot.row)
      outward = if is_at_edge { F64(spot.column - peaks.middle_column).sign() * 14.0 } else { 0.0 }
      center = point_of(spot).moved(outward + rng.float() * 3.0 - 1.5, 0.0)
      oval(pen, center, 9.0 + outward.abs(), 4.0 + rng.float() * 2.0, color)
    }
  }
}

// There's a contour for every eight meters of height.
fn draw_contours(pen: Pen, ground: Ground) {
  for level in 400..15_200 by 800 {
    points = List.filled_by(columns, column => contour_point(ground, column, level))
    line(pen, points, "#3a2f1c1f", 1.0)
  }
}

fn contour_point(ground: Ground, column: Int, level: Int) -> Point {
  var row = 1
  while row < top_row and ground.at(Spot { column, row }).height() < level { row += 1 }
  (lower, upper) = (Spot { column, row: row - 1 }, Spot { column, row })
  (low, high) = (ground.at(lower).height(), ground.at(upper).height())
  point_of(lower).toward(point_of(upper), F64(level - low) / F64(high - low))
}

fn draw_snowcap(pen: Pen) {
  hem = List.filled_by(11, i => Point {
    x: 270.0 + F64(i) * 10.0,
    y: if i % 2 == 0 { 114.0 } else { 121.0 },
  })

  polygon(pen, hem + [Point { x: 370.0, y: 80.0 }, Point { x: 270.0, y: 80.0 }], "#fbfaf5")
}

// The sun is on the left, so each spur that runs down from the top shades all that's to its right.
fn draw_shadows(pen: Pen, edit rng: Rng) {
  for lean in [-0.22, 0.08, 0.3] {
    var points: List<Point> = [Point { x: width, y: foot + 20.0 }, Point { x: width, y: 0.0 }]
    for bend in 0..14 {
      drop = F64(bend) * 51.0
      wander = (rng.float() - 0.5) * min(drop * 0.3, 56.0)
      points.push(Point { x: width / 2.0 + drop * lean + wander, y: 96.0 + drop })
    }

    polygon(pen, points, "#22285a14")
  }
}

fn draw_detail(pen: Pen, cover: Cover, at: Point, mood: Mood, edit rng: Rng) {
  size = 0.75 + rng.float() * 0.5
  match cover {
    :forest if rng.chance(0.42) => draw_tree(pen, at, size, mood)
    :crag if rng.chance(0.36) => draw_rock(pen, at, size, rng.float() * 6.0 - 3.0)
    :scree => draw_gravel(pen, at, edit rng)
    :meadow if rng.chance(0.1) => draw_tuft(pen, at)
    :meadow if rng.chance(0.04) => oval(pen, at, 1.1, 1.1, "#fdf3c8")
    else => {}
  }
}

fn draw_tree(pen: Pen, base: Point, size: F64, mood: Mood) {
  for (lift, spread) in [(2.0, 5.6), (-3.0, 4.2)] {
    middle = base.moved(0.0, lift * size)
    tip = middle.moved(0.0, -10.5 * size)
    polygon(pen, [tip, middle.moved(-spread * size, 0.0), middle.moved(0.5, 0.0)], mood.needles)
    polygon(pen, [tip, middle.moved(spread * size, 0.0), middle], "#1d3f2e")
  }
}

fn draw_rock(pen: Pen, base: Point, size: F64, lean: F64) {
  top = base.moved(lean, -8.0 * size)
  keel = base.moved(1.5, 4.0)
  polygon(pen, [top, top.moved(-5.0 * size, 2.5), base.moved(-8.5 * size, 2.5), keel], "#948d9c")
  polygon(pen, [top, top.moved(5.0 * size, 3.0), base.moved(8.0 * size, 2.5), keel], "#4e4a5c")
}

fn draw_gravel(pen: Pen, at: Point, edit rng: Rng) {
  for color in ["#8f877f", "#e2dbd0"] {
    chip = at.moved(rng.float() * 8.0 - 4.0, rng.float() * 3.0 - 1.5)
    oval(pen, chip, 0.7 + rng.float(), 0.8, color, tilt: rng.float())
  }
}

fn draw_tuft(pen: Pen, at: Point) {
  line(pen, [at.moved(-1.6, -2.6), at, at.moved(1.4, -3.0)], "#2f5a2a55", 0.9)
}
