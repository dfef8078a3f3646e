// The few shapes that everything is drawn with.
import browser
import math { tau }
import ./layout { Point, density }

pub type Pen = CanvasRenderingContext2D

// Sizes a canvas for the picture, and returns a pen that draws in the picture's units.
pub fn pen_for(canvas: HTMLCanvasElement) -> Pen? {
  canvas.width = layout.width * density
  canvas.height = layout.height * density
  pen = try canvas.get_context("2d")
  pen.scale(density, density)
  pen.line_cap = :round
  pen.line_join = :round
  pen
}

pub fn outline(pen: Pen, points: [Point]) {
  pen.begin_path()
  for point in points { pen.line_to(point.x, point.y) }
}

pub fn polygon(pen: Pen, points: [Point], color: Str) {
  outline(pen, points)
  pen.fill_style = color
  pen.fill()
}

pub fn line(pen: Pen, points: [Point], color: Str, thickness: F64) {
  outline(pen, points)
  pen.stroke_style = color
  pen.line_width = thickness
  pen.stroke()
}

pub fn oval(pen: Pen, center: Point, across: F64, down: F64, color: Str, tilt: F64 = 0.0) {
  pen.begin_path()
  pen.ellipse(center.x, center.y, across, down, tilt, 0, tau)
  pen.fill_style = color
  pen.fill()
}

pub fn disc(pen: Pen, center: Point, radius: F64, color: Str) {
  oval(pen, center, radius, radius, color)
}

pub fn ring(pen: Pen, center: Point, radius: F64, color: Str, thickness: F64) {
  pen.begin_path()
  pen.arc(center.x, center.y, radius, 0, tau)
  pen.stroke_style = color
  pen.line_width = thickness
  pen.stroke()
}

// Fills the whole picture with a blend from one color at `top` to another at `bottom`.
pub fn wash(pen: Pen, top: F64, top_color: Str, bottom: F64, bottom_color: Str) {
  blend = pen.create_linear_gradient(0, top, 0, bottom)
  blend.add_color_stop(0, top_color)
  blend.add_color_stop(1, bottom_color)
  pen.fill_style = blend
  pen.fill_rect(0, 0, layout.width, layout.height)
}
