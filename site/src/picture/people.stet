// The little figures of the crew.
import browser
import ./layout { Point }
import ./pen { Pen, disc, line, oval }

const ink = "#2a2018"

// `facing` is 1 for right and -1 for left. `stride` goes up by one with each step.
pub fn draw_person(pen: Pen, feet: Point, facing: F64, stride: F64, shirt: Str) {
  swing = (stride * 3.1).sin() * 2.6
  hips = feet.moved(0.0, -6.0)
  shoulders = feet.moved(facing * 1.2, -11.5)
  line(pen, [feet.moved(swing, 0.0), hips, feet.moved(-swing, 0.0)], ink, 2.2)
  line(pen, [hips, shoulders], ink, 7.0)
  line(pen, [hips, shoulders], shirt, 5.0)
  disc(pen, feet.moved(facing * 2.0, -16.5), 2.8, "#f2c9a0")
}

pub fn draw_digger(pen: Pen, feet: Point, facing: F64, stride: F64) {
  draw_person(pen, feet, facing, stride, "#ff7a1a")
  oval(pen, feet.moved(facing * 2.0, -18.4), 4.0, 2.2, "#ffd93b")

  hands = feet.moved(facing * 3.0, -10.0)
  angle = (stride * 3.1).sin() * 0.9 - 0.3
  (dx, dy) = (angle.cos() * facing, angle.sin())
  head = hands.moved(dx * 9.0, dy * 9.0)
  line(pen, [hands, head], "#7a4a22", 1.6)
  line(pen, [head.moved(-dy * 3.6, dx * 3.6), head.moved(dy * 3.6, -dx * 3.6)], "#eef1f5", 1.8)
}
