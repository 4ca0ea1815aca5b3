// The forecast, as it's drawn over the ice.
import browser
import ../rules/forecast { Forecast }
import ../rules/grid { Cell, Tide, columns, rows }
import ./mesh { Mesh }
import ./painting { Pen, apart, fill, line, stroke }
import ./point { Point, center, flow }

pub fn paint_forecast(pen: Pen, mesh: Mesh, forecast: Forecast, tide: Tide, time: F64) {
  if not forecast.is_escape { paint_in_reach(pen, mesh, forecast.in_reach) }
  for slab in forecast.leaving { paint_leaving(pen, mesh, slab, tide, time) }
  for slab in forecast.jammed { paint_jammed(pen, mesh, slab) }
}

// The outline runs just inside the edge, so that it neither hides a crack nor looks like one.
fn paint_in_reach(pen: Pen, mesh: Mesh, cells: Set<Cell>) {
  (area, edge) = (mesh.area(cells), mesh.outline(cells))
  fill(pen, area, "rgb(145 100 245 / 0.38)")
  apart(pen, () => {
    pen.clip(area)
    stroke(pen, edge, "#5a2db8", 0.3)
    stroke(pen, edge, "#cbbdf7", 0.18)
  })
}

fn paint_leaving(pen: Pen, mesh: Mesh, slab: Set<Cell>, tide: Tide, time: F64) {
  fill(pen, mesh.area(slab), "rgb(60 225 175 / 0.42)")
  ahead = flow(tide)
  aside = Point { x: ahead.y, y: ahead.x }
  for cell in slab {
    nose = center(cell) + ahead * (0.08 + 0.06 * (time * 4.0).sin())
    chevron = line([nose + (aside - ahead) * 0.16, nose, nose - (aside + ahead) * 0.16])
    stroke(pen, chevron, "#0c7a66", 0.07)
  }
}

fn paint_jammed(pen: Pen, mesh: Mesh, slab: Set<Cell>) {
  area = mesh.area(slab)
  fill(pen, area, "rgb(252 208 120 / 0.6)")
  apart(pen, () => {
    pen.clip(area)
    for i in 0..(columns + rows) * 4 {
      stripe = line([Point { x: F64(i) / 4.0 }, Point { y: F64(i) / 4.0 }])
      stroke(pen, stripe, "rgb(215 130 20 / 0.35)", 0.03)
    }
  })
}

// A cross marks each thing that's in a loose slab's way.
pub fn paint_snags(pen: Pen, snags: [Cell]) {
  for (color, width) in [("#ffffff", 0.14), ("#e0482f", 0.075)] {
    for cell in snags {
      for arm in [Point { x: 0.14, y: 0.14 }, Point { x: 0.14, y: -0.14 }] {
        stroke(pen, line([center(cell) - arm, center(cell) + arm]), color, width)
      }
    }
  }
}

// A trail of dots creeps along the way that the pod would swim.
pub fn paint_route(pen: Pen, route: [Cell], time: F64) {
  apart(pen, () => {
    path = line(route.map(cell => center(cell)))
    pen.set_line_dash([0.001, 0.249])
    pen.line_dash_offset = -time * 0.4
    stroke(pen, path, "rgb(10 42 68 / 0.6)", 0.12)
    stroke(pen, path, "#ffffff", 0.07)
  })
}
