import ./grid { Cell, seam_between }
import ./helpers { at, cove, random_turns }

// Drags through these corners, and returns the last refusal.
fn drag(edit game: Game, corners: [(Int, Int)]) -> Refusal? {
  var stroke = Stroke(Corner { x: corners[0].0, y: corners[0].1 }), refusal: Refusal? = none
  for (x, y) in corners { refusal = stroke.move_to(Corner { x, y }, edit game) }
  refusal
}

test "a stroke cracks the ice that it passes, and crosses water for nothing" {
  var game = Game(cove())
  expect drag(edit game, [(4, 0), (4, 2), (5, 2), (5, 0)]) is none
  expect game.drawn.keys() == [at(3, 1), at(4, 2), at(5, 1)].map(c => seam_between(at(4, 1), c))
}

test "going back over a stroke takes back its own cracks, and no others" {
  var game = Game(cove())
  _ = drag(edit game, [(3, 2), (4, 2)])
  _ = drag(edit game, [(2, 2), (5, 2), (2, 2)])
  expect game.drawn.keys() == [seam_between(at(3, 1), at(3, 2))]
}

test "a stroke stops cracking when the budget is spent" {
  var game = Game(cove(budget: 2))
  expect drag(edit game, [(2, 2), (5, 2)]) == :out_of_crack
  expect game.drawn.size == 2
}

test "a second tap undoes the first" {
  var game = Game(cove(budget: 1))
  seam = seam_between(at(3, 1), at(3, 2))
  expect toggle(edit game, seam) is none and game.crack_left() == 0
  expect toggle(edit game, seam) is none and game.crack_left() == 1
}

test "any stroke that's retraced to its start leaves the game as it was" (
  seed: Int,
  cells: List<Cell>,
) {
  for before in random_turns(seed) {
    var game = copy before
    corners = [Corner { x: 8, y: 6 }] + cells.map(cell => Corner { x: cell.x, y: cell.y })
    var stroke = Stroke(corners[0])
    for corner in corners { _ = stroke.move_to(corner, edit game) }
    expect game.drawn.has_all(before.drawn)
    while stroke.steps.last()?.from is some(corner) { _ = stroke.move_to(copy corner, edit game) }
    expect stroke.tip == corners[0] and game == before
  }
}
