// The land is a faceted relief, lit by a low sun in the northwest.
import browser
import ../rules/grid { Cell, cell_at, columns, rows }
import ./mesh { Mesh }
import ./painting { Pen, apart, fill, glow, line, stroke }
import ./point { Point, jitter, noise }

data Peak { place: Point, height: F64 }

pub fn paint_land(pen: Pen, mesh: Mesh, land: Set<Cell>) {
  (area, shore) = (mesh.area(land), mesh.outline(land))
  apart(pen, () => {
    glow(pen, "rgb(2 12 24 / 0.7)", 0.25)
    fill(pen, area, "#4a4147")
  })

  apart(pen, () => {
    pen.clip(area)
    paint_relief(pen, land)
    stroke(pen, shore, "rgb(30 32 56 / 0.45)", 0.12)
  })

  stroke(pen, shore, "#22243c", 0.035)
}

// There are four peaks to a cell, and a rim of them beyond the chart's edge.
fn paint_relief(pen: Pen, land: Set<Cell>) {
  peaks = List.filled_by(rows * 2 + 3, y => {
    List.filled_by(columns * 2 + 3, x => peak(land, x - 1, y - 1))
  })

  for y in 0..rows * 2 + 2 {
    for x in 0..columns * 2 + 2 {
      (a, b, c, d) = (peaks[y][x], peaks[y][x + 1], peaks[y + 1][x + 1], peaks[y + 1][x])
      facets = if noise(x, y, 9) < 0.5 { [(a, b, c), (a, c, d)] } else { [(a, b, d), (b, c, d)] }
      for (first, second, third) in facets { paint_facet(pen, first, second, third) }
    }
  }
}

// The ground is higher where there's more land around it.
fn peak(land: Set<Cell>, x: Int, y: Int) -> Peak {
  place = Point { x: F64(x), y: F64(y) } * 0.5 + jitter(x, y, 7, 0.17)
  var nearby = 0.0
  for row in y / 2 - 2..=y / 2 + 2 {
    for column in x / 2 - 2..=x / 2 + 2 {
      cell = cell_at(column.clamp(0, columns - 1), row.clamp(0, rows - 1)) else continue
      offset = Point { x: F64(column) + 0.5, y: F64(row) + 0.5 } - place
      if land.has(cell) { nearby += max(0.0, 1.0 - offset.length() / 1.6) }
    }
  }

  hills = (place.x * 1.3 + place.y * 0.6).sin() * (place.y * 1.5 - place.x * 0.4).sin()
  Peak { place, height: (nearby / 2.7).sqrt() * (0.72 + 0.22 * hills + 0.22 * noise(x, y, 8)) }
}

fn paint_facet(pen: Pen, a: Peak, b: Peak, c: Peak) {
  height = (a.height + b.height + c.height) / 3.0
  if height == 0.0 { return }
  (u, v) = (b.place - a.place, c.place - a.place)
  (rise_u, rise_v) = (b.height - a.height, c.height - a.height)
  slope = (rise_u * (v.y - v.x) + rise_v * (u.x - u.y)) / (u.x * v.y - u.y * v.x)
  color = rock_color(0.14 + 0.36 * height + 0.36 * slope)
  facet = line([a.place, b.place, c.place, a.place])
  fill(pen, facet, color)
  stroke(pen, facet, color, 0.02)
}

// The rock runs from a violet slate in the shade to a rosy glow where the sun strikes it.
fn rock_color(light: F64) -> Text {
  share = light.clamp(0.0, 1.0)
  "rgb({48.0 + 175.0 * share} {50.0 + 115.0 * share} {78.0 + 72.0 * share})"
}
