// Small helpers for drawing on a canvas.
import browser
import math { tau }
import /site/src/rules/grid { columns }
import ./point { Point }

pub type Pen = CanvasRenderingContext2D

// Wipes a canvas, and returns a pen for which it's this many units wide.
pub fn fresh_pen(canvas: HTMLCanvasElement, width: F64) -> Pen? {
  pen = try canvas.get_context("2d")
  pen.reset()
  pen.scale(F64(canvas.width) / width, F64(canvas.width) / width)
  pen.line_cap = :round
  pen.line_join = :round
  pen
}

// The same for a canvas that shows the whole map, with whole numbers at the centers of cells.
pub fn map_pen(canvas: HTMLCanvasElement) -> Pen? {
  pen = try fresh_pen(canvas, F64(columns))
  pen.translate(0.5, 0.5)
  pen
}

pub fn add_line(pen: Pen, points: [Point]) {
  for index, point in points {
    if index == 0 { pen.move_to(point.x, point.y) } else { pen.line_to(point.x, point.y) }
  }
}

pub fn stroke_line(pen: Pen, points: [Point], color: Str, width: F64) {
  pen.begin_path()
  add_line(pen, points)
  pen.stroke_style = color
  pen.line_width = width
  pen.stroke()
}

pub fn fill_shape(pen: Pen, points: [Point], color: Str) {
  pen.begin_path()
  add_line(pen, points)
  pen.fill_style = color
  pen.fill()
}

pub fn fill_disc(pen: Pen, center: Point, radius: F64, color: Str) {
  pen.begin_path()
  pen.arc(center.x, center.y, radius, 0, tau)
  pen.fill_style = color
  pen.fill()
}

// Dots along a line, which move toward its end as `traveled` grows.
pub fn stroke_beads(pen: Pen, points: [Point], color: Str, width: F64, traveled: F64) {
  pen.set_line_dash([width, width * 3.0])
  pen.line_dash_offset = -traveled * width
  stroke_line(pen, points, color, width)
  pen.set_line_dash(List<F64>())
}
