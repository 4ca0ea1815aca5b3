// Small helpers for painting. Every pen is scaled so that a cell is one unit wide.
import browser
import math { tau }
import ../rules/grid { columns, rows }
import ./mesh { add_line }
import ./point { Point }

pub type Pen = CanvasRenderingContext2D

// Sizes a canvas to fit the chart in `width` pixels, which also wipes it.
pub fn fitted_pen(canvas: HTMLCanvasElement, width: Int) -> Pen {
  canvas.width = width
  canvas.height = width * rows / columns
  pen = canvas.get_context("2d") else panic("this browser has no 2D canvas")
  pen.scale(F64(width) / F64(columns), F64(canvas.height) / F64(rows))
  pen.line_cap = :round
  pen.line_join = :round
  pen
}

pub fn fill(pen: Pen, path: Path2D, color: Str) {
  pen.fill_style = color
  pen.fill(path)
}

pub fn stroke(pen: Pen, path: Path2D, color: Str, width: F64) {
  pen.stroke_style = color
  pen.line_width = width
  pen.stroke(path)
}

pub fn line(points: [Point]) -> Path2D {
  path = Path2D()
  add_line(path, points)
  path
}

pub fn circle(middle: Point, radius: F64) -> Path2D {
  path = Path2D()
  path.arc(middle.x, middle.y, radius, 0, tau)
  path
}

// Runs `paint`, and then undoes whatever it did to the pen's clip, position and settings.
pub fn apart(pen: Pen, paint: fn()) {
  pen.save()
  paint()
  pen.restore()
}

// Gives what's painted next a soft halo. The browser measures that in pixels, whatever the scale.
pub fn glow(pen: Pen, color: Str, size: F64) {
  pen.shadow_color = color
  pen.shadow_blur = size * F64(pen.canvas.width) / F64(columns)
}
