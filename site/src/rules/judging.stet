// Whether some moves win a level, and with which cracks.
part of attempt

// The crack that these moves use, if they're legal and they win.
pub fn winning_length(level: Level, moves: [Move]) -> Int? {
  claim if result is some(length) { can_be_won(level, length) and length <= level.budget }
  claim result
    == if played(level, moves) is some(game) and game.chart.sea.has(game.pod) {
      some(Int(game.drawn.size))
    } else {
      none
    }

  game = try replay(level, moves)
  if game.outcome() == :escaped { game.drawn.size } else { none }
}

// The cracks that were made before each tide so far. Those that were mended are left out, since
// they let no ice go.
pub fn Attempt.cuts(self) -> List<List<Seam>> {
  var cuts: List<List<Seam>> = [[]]
  for move in @moves[last_start(@moves)..] {
    match move {
      :crack(seams) => cuts[cuts.size - 1].extend(seams)
      :mend(mended) => for edit seams in cuts { seams.retain(seam => seam != mended) }
      :tide => cuts.push([])
      :start_over => panic("that was the last start")
    }
  }

  cuts[..cuts.size - 1]
}
