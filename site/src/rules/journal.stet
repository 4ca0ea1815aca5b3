// An attempt as the text that the browser keeps.
part of attempt

const kept_steps = 100

// Only moves are saved, so no text can describe ice, a pod or a turn that play didn't lead to.
data Journal { moves: List<Move> }
Journal is Json { is_saved = true }

// Leaves out the earlier games that are too far back for the kept steps of Undo to reach.
fn recent(moves: [Move]) -> [Move] {
  moves[last_start(moves[..max(moves.size - kept_steps, 0)])..]
}

pub fn Attempt.to_text(self) -> Text {
  claim json.try_decode<Journal>(result) is some(journal) and journal.moves == recent(@moves)

  json.encode(Journal { moves: recent(@moves) })
}

// There are none if the text can't be read.
fn moves_in(text: Str) -> List<Move> {
  journal = json.try_decode<Journal>(text) else return []
  recent(journal.moves)
}

// The level is fresh if the text can't be read, or its moves aren't legal, or they've won.
pub fn Attempt.resume(level: Level, text: Str) -> Attempt {
  claim identical(result.game.level, level)
  claim result.game.outcome() != :escaped or result.moves.is_empty()
  claim if json.try_decode<Journal>(text) is some(journal)
      and played(level, recent(journal.moves)) is some(game)
      and game.outcome() != :escaped {
    identical(result.game, game) and result.moves == recent(journal.moves)
  }

  resume_after(level, moves_in(text))
}

fn resume_after(level: Level, moves: [Move]) -> Attempt {
  game = replay(level, moves) else return Attempt(level)
  if game.outcome() == :escaped { Attempt(level) } else { Attempt { game, moves } }
}
