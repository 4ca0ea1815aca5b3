// Why moves that fit two budgets play out in the same way with both.
part of attempt

pub spec fn differ_only_in_budget(one: Level, other: Level) -> Bool {
  identical(one.chart, other.chart)
    and (one.start, one.breath) == (other.start, other.breath)
    and identical(one.tides, other.tides)
}

spec fn stand_alike(one: Game, other: Game) -> Bool {
  differ_only_in_budget(one.level, other.level)
    and identical(one.chart, other.chart)
    and identical(one.carried_off, other.carried_off)
    and identical(one.drawn, other.drawn)
    and (one.turn, one.pod) == (other.turn, other.pod)
}

proof fn cracks_alike(one: Game, other: Game, seams: [Seam]) {
  require stand_alike(one, other)
  claim if cracked(one, seams) is some(next) and next.drawn.size <= other.level.budget {
    cracked(other, seams) is some(other_next) and stand_alike(next, other_next)
  }

  if seams.size > 0 { cracks_alike(one, other, seams[..seams.size - 1]) }
}

proof fn moves_alike(one: Game, other: Game, move: Move) {
  require stand_alike(one, other)
  claim if moved(one, move) is some(next) and next.drawn.size <= other.level.budget {
    moved(other, move) is some(other_next) and stand_alike(next, other_next)
  }

  if move is :crack(seams) { cracks_alike(one, other, seams) }
}

// Whether these moves are legal, and never have more crack than this at once.
spec fn stays_within(level: Level, moves: [Move], budget: Int) -> Bool {
  played(level, moves) is some(game)
    and game.drawn.size <= budget
    and (moves.is_empty() or stays_within(level, moves[..moves.size - 1], budget))
}

proof fn plays_alike(one: Level, other: Level, moves: [Move]) {
  require differ_only_in_budget(one, other) and stays_within(one, moves, other.budget)
  claim played(one, moves) is some(game)
    and played(other, moves) is some(other_game)
    and stand_alike(game, other_game)

  if moves.last() is some(last) {
    earlier = moves[..moves.size - 1]
    plays_alike(one, other, earlier)
    if played(one, earlier) is some(game) and played(other, earlier) is some(other_game) {
      moves_alike(game, other_game, last)
    }
  }
}

pub spec fn takes_nothing_back(moves: [Move]) -> Bool {
  every move in moves { move is :crack(_) | :tide }
}

proof fn ends_at_its_longest(level: Level, moves: [Move], budget: Int) {
  require takes_nothing_back(moves)
  require played(level, moves) is some(game) and game.drawn.size <= budget
  claim stays_within(level, moves, budget)

  if moves.size > 0 { ends_at_its_longest(level, moves[..moves.size - 1], budget) }
}

// A win with no mends needs only a budget of its own length.
pub proof fn wins_alike(one: Level, other: Level, moves: [Move], length: Int) {
  require differ_only_in_budget(one, other) and takes_nothing_back(moves)
  require moves.size <= Size.max_items()
  require winning_length(one, moves) == length and length <= other.budget
  claim can_be_won(other, length)

  ends_at_its_longest(one, moves, other.budget)
  plays_alike(one, other, moves)
}
