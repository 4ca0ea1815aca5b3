// Carrying a kept game over to a new budget.
part of attempt

// Resumes a game whose budget may have changed since the text was written. That's only for charts,
// since a level's game that was ever above its budget is one that legal play couldn't reach.
pub fn Attempt.carry_over(level: Level, text: Str) -> Attempt {
  claim identical(result.game.level, level)
  claim result.game.outcome() != :escaped or result.moves.is_empty()

  resume_after(level, within_budget(moves_in(text), level.budget))
}

// Leaves out what was mended or started over while the cracks came to more than the budget. So if
// the game itself is within the budget, every step of its Undo is. A crack that was mended let no
// ice go, so the tides do the same without it.
fn within_budget(moves: [Move], budget: Size) -> List<Move> {
  claim if longest(moves) <= budget { result == moves }

  var kept = List<Move>(), length = 0
  for at, move in moves {
    invariant length == length_of(moves[..at])
    invariant if longest(moves[..at]) <= budget { kept == moves[..at] }

    match move {
      :mend(seam) if length > budget => leave_out(edit kept, seam)
      :start_over if length > budget => kept.truncate(last_start(kept))
      else => kept.push(move)
    }

    length = length_after(length, move)
  }

  kept
}

fn length_after(length: Int, move: Move) -> Int {
  match move {
    :crack(seams) => length + seams.size
    :mend(_) => length - 1
    :tide => length
    :start_over => 0
  }
}

// Takes a seam out of the last move that cracked it.
fn leave_out(edit moves: List<Move>, seam: Seam) {
  for at in reverse 0..moves.size {
    if moves[at] is :crack(seams) and seams.has(seam) {
      rest = seams.filter(other => other != seam)
      if rest.is_empty() { _ = moves.remove(at) } else { moves[at] = :crack(rest) }
      return
    }
  }
}
