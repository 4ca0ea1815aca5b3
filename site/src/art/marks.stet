// What the player draws on the chart, and what the chart draws back.
import browser
import ../rules/game { Game }
import ../rules/grid { Cell, Seam }
import ./mesh { Mesh }
import ./painting { Pen, apart, circle, fill, stroke }
import ./point { Point }

const ink = "#0a2a44"

// Old cracks are thin and gray. The player's are wide, and bright enough to show along the shore.
pub fn paint_game_cracks(pen: Pen, mesh: Mesh, game: Game) {
  paint_hairlines(pen, mesh, game.level.chart.cracks.filter(seam => game.chart.is_in_ice(seam)))

  fresh = mesh.lines(game.drawn.filter(seam => game.chart.is_in_ice(seam)).keys())
  stroke(pen, fresh, "#6fd6f2", 0.17)
  stroke(pen, fresh, ink, 0.085)
}

pub fn paint_hairlines(pen: Pen, mesh: Mesh, cracks: Set<Seam>) {
  stroke(pen, mesh.lines(cracks.keys()), "#48708f", 0.055)
}

pub fn paint_hint(pen: Pen, mesh: Mesh, seams: [Seam], time: F64) {
  apart(pen, () => {
    lines = mesh.lines(seams)
    stroke(pen, lines, "rgb(255 214 120 / {0.6 + 0.25 * (time * 3.0).cos()})", 0.22)
    pen.set_line_dash([0.12, 0.14])
    stroke(pen, lines, "#a8480a", 0.065)
  })
}

pub fn paint_frame(pen: Pen, mesh: Mesh, cell: Cell, color: Str) {
  edge = mesh.outline(Set.of([cell]))
  stroke(pen, edge, ink, 0.13)
  stroke(pen, edge, color, 0.06)
}

// The corner that the next crack would start from.
pub fn paint_tip(pen: Pen, place: Point) {
  fill(pen, circle(place, 0.12), "#ffffff")
  stroke(pen, circle(place, 0.12), ink, 0.05)
}
