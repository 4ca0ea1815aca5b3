import random
import ./helpers { at, cove, random_move }
import ./levels { levels }

// The model is a plain list of every game so far, from which Undo drops the last.
test "an attempt agrees with a list of games, through any moves and Undo" (seed: Int) {
  var rng = random.new(seed)
  level = levels[rng.below(levels.size)]
  var attempt = Attempt(level), games: List<Game> = [Game(level)]
  for _ in 0..40 {
    var game = copy games[games.size - 1]
    move = random_move(edit rng, game)
    if rng.chance(0.25) {
      expect attempt.undo() == (games.size > 1)
      games.truncate(max(games.size - 1, 1))
    } else {
      match move {
        :crack(seams) => for seam in seams { game.crack(seam) }
        :mend(seam) => game.mend(seam)
        :tide => _ = game.run_tide()
        :start_over => game = Game(level)
      }

      expect attempt.make(move)
      games.push(game)
    }

    expect attempt.game == games[games.size - 1] and attempt.can_undo() == (games.size > 1)
  }
}

test "a move that's illegal, or changes nothing, isn't made" {
  seam = seam_between(at(2, 1), at(3, 1))
  refused: List<Move> = [
    :crack([]),
    :crack([seam, seam]),
    :crack([Seam { first: at(3, 1), second: at(2, 1) }]),
    :crack([Seam { first: at(2, 1), second: at(4, 1) }]),
    :crack([seam, seam_between(at(5, 2), at(6, 2))]),
    :mend(seam),
    :start_over,
  ]
  var attempt = Attempt(cove())
  for move in refused {
    expect not attempt.make(move)
    expect attempt == Attempt(cove())
  }
}
