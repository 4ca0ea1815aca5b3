// A game with the moves that led to it, which are what Undo takes back and the browser keeps.
import json { Json }
import ./game { Game, Passage }
import ./grid { Seam, seam_between }
import ./level { Level }

part budget_proof

const kept_steps = 100

// One step of Undo.
pub type Move = crack(List<Seam>) | mend(Seam) | tide | start_over
Move is Json

// Only moves are saved, so no text can describe ice, a pod or a turn that play didn't lead to.
data Journal { moves: List<Move> }
Journal is Json { is_saved = true }

pub type Attempt { pub readonly game: Game, moves: List<Move> }
  // The game is always what legal play of its level makes of the moves.
  claim identical(played(@game.level, @moves), some(@game))

spec fn played(level: Level, moves: [Move]) -> Game? {
  claim if result is some(game) { identical(game.level, level) and has_real_cracks(game) }

  last = moves.last() else return Game(level)
  moved(try played(level, moves[..moves.size - 1]), last)
}

// The same as `after`, but with no loop, so that a proof can go a seam at a time.
spec fn moved(game: Game, move: Move) -> Game? {
  if move is :crack(seams) and not seams.is_empty() {
    cracked(game, seams)
  } else {
    after(game, move)
  }
}

// A Seam can name any two cells, but a player can only crack the line between two neighbors.
spec fn has_real_cracks(game: Game) -> Bool {
  every seam in game.drawn {
    seam.first.next(:east) == seam.second or seam.first.next(:south) == seam.second
  }
}

// The game after a move, unless that isn't legal or would change nothing.
fn after(take game: Game, move: Move) -> Game? {
  match move {
    :crack(seams) => return if seams.is_empty() { none } else { with_cracks(game, seams) }
    :mend(seam) => if game.can_mend(seam) { game.mend(seam) } else { return none }
    :tide => _ = try game.run_tide()
    :start_over => return if game.is_untouched() { none } else { Game(game.level) }
  }

  game
}

spec fn cracked(game: Game, seams: [Seam]) -> Game? {
  claim if result is some(next) {
    identical(next.level, game.level)
      and next.drawn.size == game.drawn.size + seams.size
      and if has_real_cracks(game) { has_real_cracks(next) }
  }

  last = seams.last() else return game
  with_crack(try cracked(game, seams[..seams.size - 1]), last)
}

fn with_cracks(take game: Game, seams: [Seam]) -> Game? {
  claim identical(result, cracked(old game, seams))

  var next: Game? = game
  for seam in seams { next = with_crack(next.take() else continue, seam) }

  next
}

fn with_crack(take game: Game, seam: Seam) -> Game? {
  (first, second) = (seam.first, seam.second)
  if not first.touches(second) or seam != seam_between(first, second) { return none }
  game.crack(seam) catch _ { return none }
  game
}

// Whether legal play can get the pod to the sea with no more crack than this.
pub spec fn can_be_won(level: Level, length: Int) -> Bool {
  any moves: List<Move> {
    played(level, moves) is some(game)
      and game.chart.sea.has(game.pod)
      and game.drawn.size <= length
  }
}

// The crack that these moves use, if they're legal and they win.
pub fn winning_length(level: Level, moves: [Move]) -> Int? {
  claim if result is some(length) { can_be_won(level, length) and length <= level.budget }
  claim result
    == if played(level, moves) is some(game) and game.chart.sea.has(game.pod) {
      some(Int(game.drawn.size))
    } else {
      none
    }

  game = try replay(level, moves)
  if game.outcome() == :escaped { game.drawn.size } else { none }
}

fn replay(level: Level, moves: [Move]) -> Game? {
  claim identical(result, played(level, moves))

  var game: Game? = Game(level)
  for move in moves { game = after(game.take() else continue, move) }

  game
}

// Where the last game in these moves begins.
fn last_start(moves: [Move]) -> Size {
  claim result <= moves.size and (result == 0 or moves[result - 1] == :start_over)

  moves.find_last_where(move => move == :start_over).map(at => at + 1) else 0
}

// What came before starting over makes no difference to the game.
proof fn earlier_games_dont_matter(level: Level, moves: [Move], start: Size) {
  require start <= moves.size and (start == 0 or moves[start - 1] == :start_over)
  require played(level, moves) is not none
  claim identical(played(level, moves[start..]), played(level, moves))

  if start < moves.size {
    earlier_games_dont_matter(level, moves[..moves.size - 1], start)
  }
}

pub fn Attempt.new(level: Level) -> Attempt { Attempt { game: Game(level), moves: [] } }

// Returns false, and does nothing, if the move isn't legal or would change nothing.
pub fn Attempt.make(edit self, move: Move) -> Bool {
  claim result == (after(old @game, move) is not none)
  claim if result { @moves == old @moves + [move] } else { identical(self, old self) }

  @game = after(copy @game, move) else return false
  @moves.push(move)
  true
}

// The same as `make(:tide)`, for a caller that needs to know what happened.
pub fn Attempt.run_tide(edit self) -> Passage? {
  passage = try @game.run_tide()
  prove identical(after(old @game, :tide), some(@game))
  @moves.push(:tide)
  prove identical(@moves[..@moves.size - 1], (old @moves)[..])
  passage
}

// The cracks that were made before each tide so far. Those that were mended are left out, since
// they let no ice go.
pub fn Attempt.cuts(self) -> List<List<Seam>> {
  var cuts: List<List<Seam>> = [[]]
  for move in @moves[last_start(@moves)..] {
    match move {
      :crack(seams) => cuts[cuts.size - 1].extend(seams)
      :mend(mended) => for edit seams in cuts { seams.retain(seam => seam != mended) }
      :tide => cuts.push([])
      :start_over => panic("that was the last start")
    }
  }

  cuts[..cuts.size - 1]
}

pub fn Attempt.can_undo(self) -> Bool { not @moves.is_empty() }

// Returns false if there's nothing to undo.
pub fn Attempt.undo(edit self) -> Bool {
  claim result == (old @moves.size > 0) and identical(@game.level, old @game.level)
  claim if result {
    @moves == (old @moves)[..old @moves.size - 1]
  } else {
    identical(self, old self)
  }

  _ = @moves.pop() else return false
  start = last_start(@moves)
  proof earlier_games_dont_matter(@game.level, @moves, start)
  @game = replay(copy @game.level, @moves[start..]) else panic("those moves were legal")
  true
}

// Leaves out the earlier games that are too far back for the kept steps of Undo to reach.
fn recent(moves: [Move]) -> [Move] {
  moves[last_start(moves[..max(moves.size - kept_steps, 0)])..]
}

pub fn Attempt.to_text(self) -> Text {
  claim json.try_decode<Journal>(result) is some(journal) and journal.moves == recent(@moves)

  json.encode(Journal { moves: recent(@moves) })
}

// The level is fresh if the text can't be read, or its moves aren't legal, or they've won.
pub fn Attempt.resume(level: Level, text: Str) -> Attempt {
  claim identical(result.game.level, level)
  claim result.game.outcome() != :escaped or result.moves.is_empty()
  claim if json.try_decode<Journal>(text) is some(journal)
      and played(level, recent(journal.moves)) is some(game)
      and game.outcome() != :escaped {
    identical(result.game, game) and result.moves == recent(journal.moves)
  }

  journal = json.try_decode<Journal>(text) else return Attempt(level)
  resume_after(level, recent(journal.moves))
}

fn resume_after(level: Level, moves: [Move]) -> Attempt {
  game = replay(level, moves) else return Attempt(level)
  if game.outcome() == :escaped { Attempt(level) } else { Attempt { game, moves } }
}

// The same as `resume`, for a level whose budget may have changed since the text was written.
pub fn Attempt.carry_over(level: Level, text: Str) -> Attempt {
  claim identical(result.game.level, level)
  claim result.game.outcome() != :escaped or result.moves.is_empty()

  journal = json.try_decode<Journal>(text) else return Attempt(level)
  resume_after(level, within_budget(recent(journal.moves), level.budget))
}

// Leaves out what was mended or started over while the cracks came to more than the budget. So if
// the game itself is within the budget, every step of its Undo is. A crack that was mended let no
// ice go, so the tides do the same without it.
fn within_budget(moves: [Move], budget: Size) -> List<Move> {
  claim if longest(moves) <= budget { result == moves }

  var kept = List<Move>(), length = 0
  for at, move in moves {
    invariant length == length_of(moves[..at])
    invariant if longest(moves[..at]) <= budget { kept == moves[..at] }

    match move {
      :mend(seam) if length > budget => leave_out(edit kept, seam)
      :start_over if length > budget => kept.truncate(last_start(kept))
      else => kept.push(move)
    }

    length = length_after(length, move)
  }

  kept
}

fn length_after(length: Int, move: Move) -> Int {
  match move {
    :crack(seams) => length + seams.size
    :mend(_) => length - 1
    :tide => length
    :start_over => 0
  }
}

// Takes a seam out of the last move that cracked it.
fn leave_out(edit moves: List<Move>, seam: Seam) {
  for at in reverse 0..moves.size {
    if moves[at] is :crack(seams) and seams.has(seam) {
      rest = seams.filter(other => other != seam)
      if rest.is_empty() { _ = moves.remove(at) } else { moves[at] = :crack(rest) }
      return
    }
  }
}

// This is only here to be proved. A game that wasn't won comes back exactly as it was left, with at
// least its last 100 steps.
pub fn comes_back(left: Attempt) -> Attempt {
  require left.game.outcome() != :escaped
  claim identical(result.game, left.game)
  claim min(left.moves.size, 100) <= result.moves.size <= left.moves.size
    and result.moves == left.moves[left.moves.size - result.moves.size..]

  spec kept = recent(left.moves)
  proof earlier_games_dont_matter(left.game.level, left.moves, left.moves.size - kept.size)
  proof earlier_games_dont_matter(left.game.level, kept, kept.size - recent(kept).size)
  Attempt.resume(left.game.level, left.to_text())
}

// This is only here to be proved. A game comes back in the same way with a new budget, if no step
// of it had more crack than that.
pub fn carries_over(left: Attempt, level: Level) -> Attempt {
  require left.game.outcome() != :escaped
  proved require differ_only_in_budget(left.game.level, level)
  claim if level.budget >= left.game.level.budget
      or stays_within(left.game.level, left.moves, level.budget) {
    stand_alike(left.game, result.game)
      and min(left.moves.size, 100) <= result.moves.size <= left.moves.size
      and result.moves == left.moves[left.moves.size - result.moves.size..]
  }

  spec kept = recent(left.moves)
  spec again = recent(kept)
  proof earlier_games_dont_matter(left.game.level, left.moves, left.moves.size - kept.size)
  proof earlier_games_dont_matter(left.game.level, kept, kept.size - again.size)
  proof lengths_are_counted(left.game.level, left.moves, level.budget)
  proof lengths_are_counted(left.game.level, again, level.budget)
  proof earlier_games_are_no_longer(left.moves, left.moves.size - kept.size)
  proof earlier_games_are_no_longer(kept, kept.size - again.size)
  prove if stays_within(left.game.level, again, level.budget) {
    played(level, again) is some(game) and stand_alike(left.game, game)
  } by {
    plays_alike(left.game.level, level, again)
  }

  Attempt.carry_over(level, left.to_text())
}
