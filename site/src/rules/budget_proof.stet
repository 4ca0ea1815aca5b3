// Why moves that fit two budgets play out in the same way with both.
part of attempt

pub spec fn differ_only_in_budget(one: Level, other: Level) -> Bool {
  identical(one.chart, other.chart)
    and (one.start, one.breath) == (other.start, other.breath)
    and identical(one.tides, other.tides)
}

spec fn stand_alike(one: Game, other: Game) -> Bool {
  differ_only_in_budget(one.level, other.level)
    and identical(one.chart, other.chart)
    and identical(one.carried_off, other.carried_off)
    and identical(one.drawn, other.drawn)
    and (one.turn, one.pod) == (other.turn, other.pod)
}

proof fn cracks_alike(one: Game, other: Game, seams: [Seam]) {
  require stand_alike(one, other)
  claim if cracked(one, seams) is some(next) and next.drawn.size <= other.level.budget {
    cracked(other, seams) is some(other_next) and stand_alike(next, other_next)
  }

  if seams.size > 0 { cracks_alike(one, other, seams[..seams.size - 1]) }
}

proof fn moves_alike(one: Game, other: Game, move: Move) {
  require stand_alike(one, other)
  claim if moved(one, move) is some(next) and next.drawn.size <= other.level.budget {
    moved(other, move) is some(other_next) and stand_alike(next, other_next)
  }

  if move is :crack(seams) { cracks_alike(one, other, seams) }
}

// Whether these moves are legal, and never have more crack than this at once.
spec fn stays_within(level: Level, moves: [Move], budget: Int) -> Bool {
  played(level, moves) is some(game)
    and game.drawn.size <= budget
    and (moves.is_empty() or stays_within(level, moves[..moves.size - 1], budget))
}

proof fn plays_alike(one: Level, other: Level, moves: [Move]) {
  require differ_only_in_budget(one, other) and stays_within(one, moves, other.budget)
  claim played(one, moves) is some(game)
    and played(other, moves) is some(other_game)
    and stand_alike(game, other_game)

  if moves.last() is some(last) {
    earlier = moves[..moves.size - 1]
    plays_alike(one, other, earlier)
    if played(one, earlier) is some(game) and played(other, earlier) is some(other_game) {
      moves_alike(game, other_game, last)
    }
  }
}

pub spec fn takes_nothing_back(moves: [Move]) -> Bool {
  every move in moves { move is :crack(_) | :tide }
}

proof fn ends_at_its_longest(level: Level, moves: [Move], budget: Int) {
  require takes_nothing_back(moves)
  require played(level, moves) is some(game) and game.drawn.size <= budget
  claim stays_within(level, moves, budget)

  if moves.size > 0 { ends_at_its_longest(level, moves[..moves.size - 1], budget) }
}

// A win with no mends needs only a budget of its own length.
pub proof fn wins_alike(one: Level, other: Level, moves: [Move], length: Int) {
  require differ_only_in_budget(one, other) and takes_nothing_back(moves)
  require moves.size <= Size.max_items()
  require winning_length(one, moves) == length and length <= other.budget
  claim can_be_won(other, length)

  ends_at_its_longest(one, moves, other.budget)
  plays_alike(one, other, moves)
}

spec fn length_of(moves: [Move]) -> Int {
  last = moves.last() else return 0
  earlier = length_of(moves[..moves.size - 1])
  match last {
    :crack(seams) => earlier + seams.size
    :mend(_) => earlier - 1
    :tide => earlier
    :start_over => 0
  }
}

spec fn longest(moves: [Move]) -> Int {
  claim result >= length_of(moves) and result >= 0

  if moves.is_empty() { 0 } else { max(length_of(moves), longest(moves[..moves.size - 1])) }
}

proof fn lengths_are_counted(level: Level, moves: [Move], budget: Int) {
  require played(level, moves) is not none
  claim played(level, moves) is some(game) and game.drawn.size == length_of(moves)
  claim longest(moves) <= level.budget
  claim stays_within(level, moves, budget) == (longest(moves) <= budget)

  if moves.size > 0 { lengths_are_counted(level, moves[..moves.size - 1], budget) }
}

proof fn earlier_games_are_no_longer(moves: [Move], start: Size) {
  require start <= moves.size and (start == 0 or moves[start - 1] == :start_over)
  claim length_of(moves[start..]) == length_of(moves) and longest(moves[start..]) <= longest(moves)

  if start < moves.size { earlier_games_are_no_longer(moves[..moves.size - 1], start) }
}

// This is only here to be proved. A game comes back in the same way with a new budget, if no step
// of it had more crack than that.
pub fn carries_over(left: Attempt, level: Level) -> Attempt {
  require left.game.outcome() != :escaped
  proved require differ_only_in_budget(left.game.level, level)
  claim if level.budget >= left.game.level.budget
      or stays_within(left.game.level, left.moves, level.budget) {
    stand_alike(left.game, result.game)
      and min(left.moves.size, 100) <= result.moves.size <= left.moves.size
      and result.moves == left.moves[left.moves.size - result.moves.size..]
  }

  spec kept = recent(left.moves)
  spec again = recent(kept)
  proof earlier_games_dont_matter(left.game.level, left.moves, left.moves.size - kept.size)
  proof earlier_games_dont_matter(left.game.level, kept, kept.size - again.size)
  proof lengths_are_counted(left.game.level, left.moves, level.budget)
  proof lengths_are_counted(left.game.level, again, level.budget)
  proof earlier_games_are_no_longer(left.moves, left.moves.size - kept.size)
  proof earlier_games_are_no_longer(kept, kept.size - again.size)
  prove if stays_within(left.game.level, again, level.budget) {
    played(level, again) is some(game) and stand_alike(left.game, game)
  } by {
    plays_alike(left.game.level, level, again)
  }

  Attempt.carry_over(level, left.to_text())
}
