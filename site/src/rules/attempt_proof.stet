// What legal play is, for the claims to compare the code with, and why a kept game comes back.
part of attempt

spec fn played(level: Level, moves: [Move]) -> Game? {
  claim if result is some(game) { identical(game.level, level) and has_real_cracks(game) }

  last = moves.last() else return Game(level)
  moved(try played(level, moves[..moves.size - 1]), last)
}

// The same as `after`, but with no loop, so that a proof can go a seam at a time.
spec fn moved(game: Game, move: Move) -> Game? {
  if move is :crack(seams) and not seams.is_empty() {
    cracked(game, seams)
  } else {
    after(game, move)
  }
}

spec fn cracked(game: Game, seams: [Seam]) -> Game? {
  claim if result is some(next) {
    identical(next.level, game.level)
      and next.drawn.size == game.drawn.size + seams.size
      and if has_real_cracks(game) { has_real_cracks(next) }
  }

  last = seams.last() else return game
  with_crack(try cracked(game, seams[..seams.size - 1]), last)
}

// A Seam can name any two cells, but a player can only crack the line between two neighbors.
spec fn has_real_cracks(game: Game) -> Bool {
  every seam in game.drawn {
    seam.first.next(:east) == seam.second or seam.first.next(:south) == seam.second
  }
}

// Whether legal play can get the pod to the sea with no more crack than this.
pub spec fn can_be_won(level: Level, length: Int) -> Bool {
  any moves: List<Move> {
    played(level, moves) is some(game)
      and game.chart.sea.has(game.pod)
      and game.drawn.size <= length
  }
}

// What came before starting over makes no difference to the game.
proof fn earlier_games_dont_matter(level: Level, moves: [Move], start: Size) {
  require start <= moves.size and (start == 0 or moves[start - 1] == :start_over)
  require played(level, moves) is not none
  claim identical(played(level, moves[start..]), played(level, moves))

  if start < moves.size {
    earlier_games_dont_matter(level, moves[..moves.size - 1], start)
  }
}

// This is only here to be proved. A game that wasn't won comes back exactly as it was left, with at
// least its last 100 steps.
pub fn comes_back(left: Attempt) -> Attempt {
  require left.game.outcome() != :escaped
  claim identical(result.game, left.game)
  claim min(left.moves.size, 100) <= result.moves.size <= left.moves.size
    and result.moves == left.moves[left.moves.size - result.moves.size..]

  spec kept = recent(left.moves)
  proof earlier_games_dont_matter(left.game.level, left.moves, left.moves.size - kept.size)
  proof earlier_games_dont_matter(left.game.level, kept, kept.size - recent(kept).size)
  Attempt.resume(left.game.level, left.to_text())
}
