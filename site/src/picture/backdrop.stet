// What's around the mountain: the sky and the far ranges behind it, and the valley at its foot.
import browser
import random { Rng }
import ./layout { Point, foot, height, width }
import ./moods { Mood }
import ./pen { Pen, disc, line, oval, polygon, wash }

pub fn draw_distance(pen: Pen, mood: Mood, edit rng: Rng) {
  wash(pen, 0.0, mood.zenith, 400.0, mood.horizon)
  draw_sun(pen, Point { x: 70.0 + rng.float() * 70.0, y: 90.0 + rng.float() * 70.0 }, mood)
  draw_cloud(pen, Point { x: 520.0, y: 90.0 + rng.float() * 40.0 }, 1.0)
  draw_cloud(pen, Point { x: 150.0, y: 200.0 }, 0.7)
  draw_cloud(pen, Point { x: 600.0, y: 195.0 }, 0.55)
  for range in 0..3 {
    pen.global_alpha = 0.3 + 0.15 * F64(range)
    polygon(pen, skyline(290.0 + 70.0 * F64(range), edit rng), mood.ranges)
  }

  pen.global_alpha = 1
}

fn draw_sun(pen: Pen, center: Point, mood: Mood) {
  pen.global_alpha = 0.13
  for radius in [110.0, 76.0, 50.0] { disc(pen, center, radius, mood.sun) }
  pen.global_alpha = 1
  disc(pen, center, 28.0, mood.sun)
}

fn draw_cloud(pen: Pen, center: Point, size: F64) {
  for (dx, dy, reach) in [(0.0, 0.0, 62.0), (-14.0, -11.0, 30.0), (30.0, 11.0, 44.0)] {
    middle = center.moved(dx * size, dy * size)
    ends = [middle.moved(-reach * size, 0.0), middle.moved(reach * size, 0.0)]
    line(pen, ends, "#fffaf0", 14.0 * size)
  }
}

fn skyline(level: F64, edit rng: Rng) -> List<Point> {
  var points: List<Point> = [Point { x: width, y: height }, Point { x: 0.0, y: height }]
  var x = -30.0, lift = 1.0
  while x < width + 60.0 {
    points.push(Point { x, y: level - lift * (8.0 + rng.float() * 30.0) })
    x += 26.0 + rng.float() * 34.0
    lift = -lift
  }

  points
}

pub fn draw_valley(pen: Pen, mood: Mood) {
  polygon(pen, bank(foot + 2.0, 1.5), mood.valley_grass)
  polygon(pen, bank(foot + 20.0, 4.0), "#e6d6a8")
  polygon(pen, bank(foot + 24.0, 4.0), "#4f9db8")
  for ripple in 0..14 {
    at = Point { x: F64(ripple) * 47.0, y: foot + 33.0 + F64(ripple * 7 % 3) * 6.0 }
    line(pen, [at, at.moved(16.0, 0.0)], "#ffffff66", 1.5)
  }

  polygon(pen, bank(foot + 54.0, -4.0), "#23452f")
}

// Everything below a gently waving line.
fn bank(level: F64, sway: F64) -> List<Point> {
  edge = List.filled_by(33, i => Point { x: F64(i) * 20.0, y: level + (F64(i) * 0.4).sin() * sway })
  edge + [Point { x: width, y: height }, Point { x: 0.0, y: height }]
}
