// Belugas, seen from above. The adults are white, and the calf is still gray.
import browser
import ./painting { Pen, apart, circle, fill, line, stroke }
import ./pod { Blow, Pod, Whale, blow_seconds }
import ./point { Point, polar }

// Half the body's width at even steps from the nose to the tail, as a share of its length.
const girths = [0.082, 0.116, 0.116, 0.142, 0.156, 0.15, 0.13, 0.1, 0.066, 0.038, 0.024]

data Rib { place: Point, heading: F64 }

// The spine curves with the whale's turn, and a wave runs down it to the tail.
fn spine(whale: Whale) -> List<Rib> {
  var ribs = List<Rib>(), place = whale.place + polar(whale.heading, whale.length * 0.42)
  for i in 0..girths.size {
    along = F64(i) / F64(girths.size - 1)
    sway = (whale.tailbeat - along * 3.0).sin() * 0.3 * along * along
    heading = whale.heading - whale.bend * (along - 0.35) + sway
    ribs.push(Rib { place, heading })
    place -= polar(heading, whale.length * 0.08)
  }

  ribs
}

fn Rib.at(self, ahead: F64, aside: F64) -> Point {
  @place + polar(@heading, ahead) + polar(@heading + 1.5708, aside)
}

// A closed, smooth shape that runs close to these points.
fn blob(points: [Point]) -> Path2D {
  path = Path2D()
  start = points[points.size - 1].toward(points[0], 0.5)
  path.move_to(start.x, start.y)
  for i, point in points {
    end = point.toward(points[(i + 1) % points.size], 0.5)
    path.quadratic_curve_to(point.x, point.y, end.x, end.y)
  }

  path
}

fn body(ribs: [Rib], length: F64, plumpness: F64) -> Path2D {
  left = List.filled_by(ribs.size, i => ribs[i].at(0.0, -girths[i] * length * plumpness))
  right = List.filled_by(ribs.size, i => ribs[i].at(0.0, girths[i] * length * plumpness))
  blob([ribs[0].at(0.045 * length, 0.0)] + left + right.reversed())
}

const flipper = [(0.04, 0.08), (0.0, 0.2), (-0.1, 0.26), (-0.11, 0.17), (-0.06, 0.08)]
const fluke = [(0.07, -0.01), (0.01, 0.1), (-0.1, 0.2), (-0.11, 0.05), (-0.06, -0.01)]

// Belugas have no fin on their backs.
fn fins(ribs: [Rib], length: F64) -> List<Path2D> {
  [-1.0, 1.0].flat_map(side => [
    blob(flipper.map(((ahead, aside)) => ribs[3].at(ahead * length, aside * side * length))),
    blob(fluke.map(((ahead, aside)) => ribs[10].at(ahead * length, aside * side * length))),
  ])
}

pub fn paint_whales(pen: Pen, pod: Pod) {
  for whale in pod.whales {
    (ribs, length) = (spine(whale), whale.length)
    (flank, back) = if whale.is_calf { ("#7f93a8", "#a3b5c6") } else { ("#c3dcea", "#fbfeff") }
    stroke(pen, body(ribs, length, 1.0), "rgb(4 22 40 / 0.45)", 0.05)
    for fin in fins(ribs, length) { fill(pen, fin, flank) }
    fill(pen, body(ribs, length, 1.0), flank)
    fill(pen, body(ribs, length, 0.7), back)
    fill(pen, circle(ribs[2].at(0.02 * length, 0.0), 0.014 * length), "#5d7a92")
    for side in [-0.095, 0.095] {
      fill(pen, circle(ribs[1].at(0.0, side * length), 0.014), "#14283a")
    }
  }
}

// A whale that's under the ice shows through it as a shadow.
pub fn paint_shadows(pen: Pen, pod: Pod, ice: Path2D) {
  apart(pen, () => {
    pen.clip(ice)
    for whale in pod.whales {
      ribs = spine(whale)
      for fin in fins(ribs, whale.length) { fill(pen, fin, "rgb(50 110 165 / 0.25)") }
      fill(pen, body(ribs, whale.length, 1.0), "rgb(50 110 165 / 0.42)")
    }
  })
}

pub fn paint_blow(pen: Pen, blow: Blow) {
  grown = (blow.age / blow_seconds).sqrt()
  fade = 1.0 - blow.age / blow_seconds
  stroke(pen, circle(blow.place, 0.5 * grown * blow.size), "rgb(215 242 255 / {0.5 * fade})", 0.025)
  for i in 0..7 {
    drop = blow.place + polar(F64(i) * 2.4, (0.05 + 0.025 * F64(i)) * grown * blow.size)
    fill(pen, circle(drop, (0.03 + 0.06 * grown) * blow.size), "rgb(255 255 255 / {0.45 * fade})")
  }
}

// A bubble for each cell of the calf's breath. They empty one by one as it swims under the ice.
pub fn paint_breath(pen: Pen, calf: Point, breath: Int, used: Int) {
  bubbles = List.filled_by(breath, i => {
    calf + Point { x: (F64(i) - F64(breath - 1) / 2.0) * 0.22, y: -0.55 }
  })

  stroke(pen, line([bubbles[0]] + bubbles), "rgb(7 30 52 / 0.85)", 0.28)
  for i, bubble in bubbles {
    fill(pen, circle(bubble, 0.075), if i < breath - used { "#9eeaff" } else { "#33516b" })
  }
}
