// The bay, the shoals and the open sea.
import browser
import ../rules/chart { Chart }
import ../rules/grid { Cell, columns, rows }
import ./brush { Pen, apart, circle, fill, glow, line, stroke }
import ./mesh { Mesh }
import ./point { Point, center, jitter, noise }

pub fn paint_water(pen: Pen, mesh: Mesh, chart: Chart) {
  deep = pen.create_linear_gradient(0, 0, columns, rows)
  deep.add_color_stop(0, "#0b3550")
  deep.add_color_stop(1, "#07243d")
  pen.fill_style = deep
  pen.fill_rect(0, 0, columns, rows)
  paint_sea(pen, mesh, chart.sea)
  paint_shoals(pen, mesh, chart.shoals)
}

fn paint_sea(pen: Pen, mesh: Mesh, sea: Set<Cell>) {
  apart(pen, () => {
    glow(pen, "#1769b5", 0.7)
    fill(pen, mesh.area(sea), "#1461ab")
  })

  for cell in sea {
    crest = center(cell) + jitter(cell.x, cell.y, 5, 0.25)
    wave = List.filled_by(13, i => {
      crest + Point { x: F64(i - 6) * 0.035, y: (F64(i) * 1.05).cos() * 0.028 }
    })

    stroke(pen, line(wave), "rgb(170 220 255 / {0.15 + 0.3 * noise(cell.x, cell.y, 6)})", 0.03)
  }
}

fn paint_shoals(pen: Pen, mesh: Mesh, shoals: Set<Cell>) {
  area = mesh.area(shoals)
  apart(pen, () => {
    glow(pen, "#3fb0b0", 0.4)
    fill(pen, area, "#7fbfae")
    pen.clip(area)
    glow(pen, "#1f8c9c", 0.6)
    for _ in 0..3 { stroke(pen, mesh.outline(shoals), "#3a9ea3", 0.14) }
  })

  apart(pen, () => {
    pen.clip(area)
    paint_sand_ripples(pen)
    for cell in shoals {
      for salt in 0..5 {
        pebble = circle(center(cell) + jitter(cell.x, cell.y, salt, 0.5), 0.018)
        fill(pen, pebble, "rgb(30 80 80 / 0.3)")
      }
    }
  })
}

fn paint_sand_ripples(pen: Pen) {
  for row in -10..rows * 4 {
    ripple = List.filled_by(columns * 6 + 1, i => {
      (x, y) = (F64(i) / 6.0, F64(row) / 4.0)
      Point {
        x,
        y: y + x * 0.14 + (x * 2.6 + y * 1.7).sin() * 0.09 + (x * 5.3 - y * 4.0).sin() * 0.03,
      }
    })

    stroke(pen, line(ripple), "rgb(245 235 190 / 0.26)", 0.05)
  }
}
