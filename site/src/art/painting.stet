// Small helpers for painting. Every pen is scaled so that a cell is one unit wide.
import browser
import math { tau }
import ../rules/grid { Cell, columns, rows }
import ./mesh { add_line }
import ./point { Point }

pub type Pen = CanvasRenderingContext2D

// Sizes a canvas to fit the chart in `width` pixels, which also wipes it.
pub fn fitted_pen(canvas: HTMLCanvasElement, width: Int) -> Pen {
  canvas.width = width
  canvas.height = width * rows / columns
  pen = canvas.get_context("2d") else panic("this browser has no 2D canvas")
  pen.scale(F64(width) / F64(columns), F64(canvas.height) / F64(rows))
  pen.line_cap = :round
  pen.line_join = :round
  pen
}

// A browser may take a canvas away, as when its graphics restart. Not every browser can say so.
pub fn is_away(pen: Pen) -> Bool {
  pen.is_context_lost() catch _ { false }
}

// It then comes back blank, and its pen has lost the scale that `fitted_pen` gave it.
pub fn is_wiped(pen: Pen) -> Bool {
  pen.get_transform().is_identity and pen.canvas.width > columns
}

pub fn fill(pen: Pen, path: Path2D, color: Str) {
  pen.fill_style = color
  pen.fill(path)
}

pub fn stroke(pen: Pen, path: Path2D, color: Str, width: F64) {
  pen.stroke_style = color
  pen.line_width = width
  pen.stroke(path)
}

pub fn line(points: [Point]) -> Path2D {
  path = Path2D()
  add_line(path, points)
  path
}

pub fn circle(middle: Point, radius: F64) -> Path2D {
  path = Path2D()
  path.arc(middle.x, middle.y, radius, 0, tau)
  path
}

// Runs `paint`, and then undoes whatever it did to the pen's clip, position and settings.
pub fn apart(pen: Pen, paint: fn()) {
  pen.save()
  paint()
  pen.restore()
}

// Wipes and paints just the part that's within `margin` of these cells. That's cut along whole
// pixels, so no join shows.
pub fn repaint_near(pen: Pen, cells: [Cell], margin: Int, paint: fn()) {
  (across, down) = (F64(pen.canvas.width) / F64(columns), F64(pen.canvas.height) / F64(rows))
  (left, width) = whole_pixels(cells.map(cell => Int(cell.x)), margin, across)
  (top, height) = whole_pixels(cells.map(cell => Int(cell.y)), margin, down)
  apart(pen, () => {
    part = Path2D()
    part.rect(left, top, width, height)
    pen.clip(part)
    pen.clear_rect(0, 0, columns, rows)
    paint()
  })
}

// The start and the length of a span around these columns or rows. `scale` is pixels to a cell.
fn whole_pixels(places: [Int], margin: Int, scale: F64) -> (F64, F64) {
  sorted = places.sorted()
  start = (F64(sorted[0] - margin) * scale).floor()
  end = (F64(sorted[sorted.size - 1] + 1 + margin) * scale).ceil()
  (start / scale, (end - start) / scale)
}

// Gives what's painted next a soft halo. The browser measures that in pixels, whatever the scale.
pub fn glow(pen: Pen, color: Str, size: F64) {
  pen.shadow_color = color
  pen.shadow_blur = size * F64(pen.canvas.width) / F64(columns)
}
