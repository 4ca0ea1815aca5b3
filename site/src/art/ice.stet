// Sea ice, with its snow and its ridges.
import browser
import ../rules/chart { Chart }
import ../rules/grid { Cell, Seam, columns, rows, seam_between }
import ./mesh { Mesh }
import ./painting { Pen, apart, fill, glow, line, stroke }
import ./point { Point, center, jitter, noise, polar }

// Paints these cells of the chart's ice, which may be the whole sheet or just a slab.
pub fn paint_ice(pen: Pen, mesh: Mesh, chart: Chart, cells: Set<Cell>) {
  area = mesh.area(cells)
  apart(pen, () => {
    // Most of the ice is under the water, where it shows as a turquoise rim.
    pen.translate(0.015, 0.06)
    glow(pen, "rgb(70 205 230 / 0.75)", 0.16)
    fill(pen, area, "#63b9d6")
  })

  apart(pen, () => {
    pen.clip(area)
    paint_snow(pen, cells)
    seams = seams_within(cells).filter(seam => not chart.is_in_ridge(seam))
    stroke(pen, mesh.lines(seams), "rgb(90 145 185 / 0.3)", 0.018)
    paint_ridges(pen, mesh, chart.ridges.intersection(cells))
    stroke(pen, mesh.outline(cells), "rgb(255 255 255 / 0.85)", 0.07)
  })
}

fn seams_within(cells: Set<Cell>) -> List<Seam> {
  cells.keys().flat_map(cell => {
    others = [cell.next(:east), cell.next(:south)].filter_map(other => other)
    others.filter(other => cells.has(other)).map(other => seam_between(cell, other))
  })
}

fn paint_snow(pen: Pen, cells: Set<Cell>) {
  snow = pen.create_linear_gradient(0, 0, columns, rows)
  snow.add_color_stop(0, "#fdf6f1")
  snow.add_color_stop(0.5, "#eaf3f9")
  snow.add_color_stop(1, "#d5e6f5")
  pen.fill_style = snow
  pen.fill_rect(0, 0, columns, rows)

  // The wind has combed the snow into drifts, each with a shaded side.
  for cell in cells {
    for salt in 10..13 {
      middle = center(cell) + jitter(cell.x, cell.y, salt, 0.42)
      length = 0.1 + 0.26 * noise(cell.x, cell.y, salt + 5)
      for (shift, color) in [(0.025, "rgb(130 170 210 / 0.11)"), (0.0, "rgb(255 255 255 / 0.55)")] {
        drift = Path2D()
        drift.ellipse(middle.x, middle.y + shift, length, length * 0.12, -0.35, 0, 7)
        fill(pen, drift, color)
      }
    }
  }
}

// A ridge is a band of blue ice, heaped with broken blocks.
fn paint_ridges(pen: Pen, mesh: Mesh, ridges: Set<Cell>) {
  fill(pen, mesh.area(ridges), "#9cc6e6")
  stroke(pen, mesh.outline(ridges), "#7fb0d8", 0.03)
  joints = seams_within(ridges).map(seam => center(seam.first).toward(center(seam.second), 0.5))
  for heap in joints + ridges.map(cell => center(cell)) {
    (x, y) = ((heap.x * 2.0).to_int_clamped(), (heap.y * 2.0).to_int_clamped())
    for salt in 20..25 {
      paint_block(
        pen,
        heap + jitter(x, y, salt, 0.24),
        0.13 + 0.1 * noise(x, y, salt + 9),
        noise(x, y, salt + 19),
      )
    }
  }
}

fn paint_block(pen: Pen, top: Point, size: F64, twist: F64) {
  base = [0.4, 2.3, 4.4].map(angle => top + polar(angle + twist, size))
  for i, color in ["#5f97c9", "#ffffff", "#c4e0f4"] {
    fill(pen, line([top, base[i], base[(i + 1) % 3]]), color)
  }
}
