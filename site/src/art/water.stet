// The bay, the shoals and the open sea.
import browser
import ../rules/chart { Chart }
import ../rules/grid { Cell, columns, rows }
import ./mesh { Mesh }
import ./painting { Pen, apart, circle, fill, glow, line, stroke }
import ./point { Point, center, jitter, noise }

pub fn paint_water(pen: Pen, mesh: Mesh, chart: Chart) {
  deep = pen.create_linear_gradient(0, 0, columns, rows)
  deep.add_color_stop(0, "#0b3550")
  deep.add_color_stop(1, "#07243d")
  pen.fill_style = deep
  pen.fill_rect(0, 0, columns, rows)
  paint_sea(pen, mesh, chart.sea)
  paint_shoals(pen, mesh, chart.shoals)
  paint_name(pen, chart.sea, "Open", "sea", "#dff1ff")
  paint_name(pen, chart.shoals, "Sandy", "shoals", "#0f5566")
}

fn paint_sea(pen: Pen, mesh: Mesh, sea: Set<Cell>) {
  apart(pen, () => {
    glow(pen, "#1769b5", 0.7)
    fill(pen, mesh.area(sea), "#1461ab")
  })

  for cell in sea {
    crest = center(cell) + jitter(cell.x, cell.y, 5, 0.25)
    wave = List.filled_by(13, i => {
      crest + Point { x: F64(i - 6) * 0.035, y: (F64(i) * 1.05).cos() * 0.028 }
    })

    stroke(pen, line(wave), "rgb(170 220 255 / {0.15 + 0.3 * noise(cell.x, cell.y, 6)})", 0.03)
  }
}

fn paint_shoals(pen: Pen, mesh: Mesh, shoals: Set<Cell>) {
  area = mesh.area(shoals)
  apart(pen, () => {
    glow(pen, "#35a9c0", 0.4)
    fill(pen, area, "#6cc6cb")
    pen.clip(area)
    glow(pen, "#1a86a8", 0.6)
    for _ in 0..3 { stroke(pen, mesh.outline(shoals), "#2f9db4", 0.14) }
  })

  apart(pen, () => {
    pen.clip(area)
    paint_sand_ripples(pen)
    for cell in shoals {
      for salt in 0..5 {
        pebble = circle(center(cell) + jitter(cell.x, cell.y, salt, 0.5), 0.018)
        fill(pen, pebble, "rgb(30 80 80 / 0.3)")
      }
    }
  })
}

fn paint_sand_ripples(pen: Pen) {
  for row in -10..rows * 4 {
    ripple = List.filled_by(columns * 6 + 1, i => {
      (x, y) = (F64(i) / 6.0, F64(row) / 4.0)
      Point {
        x,
        y: y + x * 0.14 + (x * 2.6 + y * 1.7).sin() * 0.09 + (x * 5.3 - y * 4.0).sin() * 0.03,
      }
    })

    stroke(pen, line(ripple), "rgb(240 245 215 / 0.22)", 0.05)
  }
}

// Streaks of foam show which way the tide is setting. `drift` is how far the water has moved so
// far.
pub fn paint_current(pen: Pen, drift: Point, velocity: Point, time: F64) {
  for i in 0..150 {
    start = Point { x: noise(i, 0, 1) * F64(columns), y: noise(i, 0, 2) * F64(rows) }
    moved = start + drift * (0.6 + 0.8 * noise(i, 0, 3))
    head = Point { x: moved.x.floor_mod(F64(columns)), y: moved.y.floor_mod(F64(rows)) }
    shine = 0.2 + 0.17 * (time * 0.9 + F64(i)).sin()
    stroke(pen, line([head, head - velocity * 0.55]), "rgb(205 240 255 / {shine})", 0.028)
  }
}

// Writes two words in the middle of the widest stretch of these cells, if there's room.
fn paint_name(pen: Pen, cells: Set<Cell>, first: Str, second: Str, color: Str) {
  stretches = cells.map(cell => {
    cells.map(other => center(other)).filter(place => (place - center(cell)).length() < 1.5)
  })

  if stretches.max_by(stretch => stretch.size) is some(widest) and widest.size >= 5 {
    var middle = Point {}
    for place in widest { middle += place / F64(widest.size) }

    // Browsers round very small fonts, so this one is set large and then scaled down.
    apart(pen, () => {
      pen.translate(middle.x, middle.y)
      pen.scale(0.01, 0.01)
      pen.font = "italic 38px 'Iowan Old Style', Palatino, Georgia, serif"
      pen.text_align = :center
      pen.fill_style = color
      pen.fill_text(first, 0, -8)
      pen.fill_text(second, 0, 32)
    })
  }
}
