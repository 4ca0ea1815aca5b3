// A game with the moves that led to it, which are what Undo takes back.
import json { Json }
import ./game { Game, Passage }
import ./grid { Seam, seam_between }
import ./level { Level }

part journal, carry_over, judging, attempt_proof, budget_proof

// One step of Undo.
pub type Move = crack(List<Seam>) | mend(Seam) | tide | start_over
Move is Json

pub type Attempt { pub readonly game: Game, moves: List<Move> }
  // The game is always what legal play of its level makes of the moves.
  claim identical(played(@game.level, @moves), some(@game))

// The game after a move, unless that isn't legal or would change nothing.
fn after(take game: Game, move: Move) -> Game? {
  match move {
    :crack(seams) => return if seams.is_empty() { none } else { with_cracks(game, seams) }
    :mend(seam) => if game.can_mend(seam) { game.mend(seam) } else { return none }
    :tide => _ = try game.run_tide()
    :start_over => return if game.is_untouched() { none } else { Game(game.level) }
  }

  game
}

fn with_cracks(take game: Game, seams: [Seam]) -> Game? {
  claim identical(result, cracked(old game, seams))

  var next: Game? = game
  for seam in seams { next = with_crack(next.take() else continue, seam) }

  next
}

fn with_crack(take game: Game, seam: Seam) -> Game? {
  (first, second) = (seam.first, seam.second)
  if not first.touches(second) or seam != seam_between(first, second) { return none }
  game.crack(seam) catch _ { return none }
  game
}

fn replay(level: Level, moves: [Move]) -> Game? {
  claim identical(result, played(level, moves))

  var game: Game? = Game(level)
  for move in moves { game = after(game.take() else continue, move) }

  game
}

// Where the last game in these moves begins.
fn last_start(moves: [Move]) -> Size {
  claim result <= moves.size and (result == 0 or moves[result - 1] == :start_over)

  moves.find_last_where(move => move == :start_over).map(at => at + 1) else 0
}

pub fn Attempt.new(level: Level) -> Attempt { Attempt { game: Game(level), moves: [] } }

// Returns false, and does nothing, if the move isn't legal or would change nothing.
pub fn Attempt.make(edit self, move: Move) -> Bool {
  claim result == (after(old @game, move) is not none)
  claim if result { @moves == old @moves + [move] } else { identical(self, old self) }

  @game = after(copy @game, move) else return false
  @moves.push(move)
  true
}

// The same as `make(:tide)`, for a caller that needs to know what happened.
pub fn Attempt.run_tide(edit self) -> Passage? {
  passage = try @game.run_tide()
  prove identical(after(old @game, :tide), some(@game))
  @moves.push(:tide)
  prove identical(@moves[..@moves.size - 1], (old @moves)[..])
  passage
}

pub fn Attempt.can_undo(self) -> Bool { not @moves.is_empty() }

// Returns false if there's nothing to undo.
pub fn Attempt.undo(edit self) -> Bool {
  claim result == (old @moves.size > 0) and identical(@game.level, old @game.level)
  claim if result {
    @moves == (old @moves)[..old @moves.size - 1]
  } else {
    identical(self, old self)
  }

  _ = @moves.pop() else return false
  start = last_start(@moves)
  proof earlier_games_dont_matter(@game.level, @moves, start)
  @game = replay(copy @game.level, @moves[start..]) else panic("those moves were legal")
  true
}
