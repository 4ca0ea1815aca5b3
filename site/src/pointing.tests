// Whole gestures by an unsteady hand, on a chart that's all ice.
import random
import ./art/point { flow }
import ./rules/game { Game }
import ./rules/grid { Cell, Tide, seam_between }
import ./rules/level { Level }
import ./rules/stroke { toggle }

fn ice_field() -> Game {
  map = "B " + "o ".repeat(15) + ("\n" + "o ".repeat(16)).repeat(11)
  Game(Level("Ice field", "", breath: 1, budget: 400, tides: [Tide.north], map: map))
}

// Presses at the first place, moves through them all, and lets go at the last.
fn perform(edit game: Game, places: [Point]) {
  var gesture = Gesture(places[0])
  for place in places {
    if gesture.next_corner(place) is some(corner) { _ = gesture.stroke.move_to(corner, edit game) }
  }

  if gesture.tapped_seam(places[places.size - 1]) is some(seam) { _ = toggle(edit game, seam) }
}

fn along(seam: Seam, share: F64) -> Point {
  (from, to) = seam.ends()
  Point { x: F64(from.x), y: F64(from.y) }.toward(Point { x: F64(to.x), y: F64(to.y) }, share)
}

fn scatter(edit rng: random.Rng, size: F64) -> Point {
  Point { x: rng.float() - 0.5, y: rng.float() - 0.5 } * (2.0 * size)
}

fn seam_beside(cell: Cell, way: Tide) -> Seam? {
  seam = seam_between(cell, try cell.next(way))
  if ice_field().refusal(seam) is none { seam } else { none }
}

// On a phone, a tenth of a cell is about two pixels.
test "a tap that wobbles cracks the seam that it was aimed at, and another mends it" (
  seed: Int,
  cell: Cell,
  way: Tide,
) {
  seam = seam_beside(cell, way) else return
  var rng = random.new(seed), game = ice_field()
  for expected in [[seam], List<Seam>()] {
    aim = along(seam, 0.5) + scatter(edit rng, 0.12)
    perform(edit game, List.filled_by(5, _ => aim + scatter(edit rng, 0.1)))
    expect game.drawn.keys() == expected
  }
}

test "a short drag along part of a seam cracks that seam, and no other" (
  seed: Int,
  cell: Cell,
  way: Tide,
) {
  seam = seam_beside(cell, way) else return
  var rng = random.new(seed), game = ice_field()
  length = 0.4 + 0.6 * rng.float()
  start = if rng.chance(0.5) { 0.0 } else { 1.0 - length }
  var places = List.filled_by(9, i => {
    along(seam, start + length * F64(i) / 8.0) + scatter(edit rng, 0.08)
  })

  if rng.chance(0.5) { places.reverse() }
  perform(edit game, places)
  expect game.drawn.keys() == [seam]
}

// A pointer's places as it wanders on and off the chart, along seams and through the middles of
// cells.
fn wander(seed: Int) -> List<Point> {
  var rng = random.new(seed)
  var places: List<Point> = [Point { x: F64(rng.below(32)), y: F64(rng.below(24)) } / 2.0]
  for _ in 0..4 {
    (from, way) = (places[places.size - 1], flow(Tide.all[rng.below(4)]))
    places.extend(List.filled_by(5 * rng.below(20), i => from + way * (F64(i + 1) / 10.0)))
  }

  places
}

fn on_chart(place: Point) -> Point {
  Point { x: place.x.clamp(0.0, F64(columns)), y: place.y.clamp(0.0, F64(rows)) }
}

test "a drag cracks nothing far from where the pointer has been" (seed: Int) {
  var game = ice_field()
  places = wander(seed)
  perform(edit game, places)
  for seam in game.drawn {
    expect places.any(place => (on_chart(place) - along(seam, 0.5)).length() < 1.2)
  }
}
