// A way to win a design, as it's kept and sent. It's only believed once it has been played out.
import bytes { Bytes }
import json { Json }
import ./attempt { Attempt, Move, can_be_won, takes_nothing_back, winning_length, wins_alike }
import ./design { Design, largest_budget }
import ./game { Game }
import ./grid { SeamNumber, numbered_seam }
import ./target { Target }

pub data Win { cuts: List<List<SeamNumber>> }  // The seams to crack before each tide.
pub Win is Json, Bytes

pub fn Win.of(attempt: Attempt) -> Win {
  Win { cuts: attempt.cuts().map(seams => seams.map(seam => seam.number())) }
}

fn Win.moves(self) -> List<Move> {
  claim takes_nothing_back(result)

  var moves = List<Move>()
  for numbers in @cuts {
    if not numbers.is_empty() { moves.push(:crack(numbers.map(numbered_seam))) }
    moves.push(:tide)
  }

  moves
}

// Whether the design can be played, and won with no more crack than this.
pub spec fn is_winnable(design: Design, length: Int) -> Bool {
  design.level() returns level and can_be_won(level, length)
}

// The crack that it uses, if the design can be played and legal play bears the win out.
pub fn Win.length_on(self, design: Design) -> Int? {
  claim if result is some(length) { is_winnable(design, length) and length <= design.budget }

  // It's played with crack to spare, so that a win has the same length whatever the budget.
  level = design.with_budget(largest_budget).level() catch _ { return none }
  moves = @moves()
  length = try winning_length(level, moves)
  if length > design.budget { return none }
  proof wins_alike(level, design.level(), moves, length)
  length
}

// The plan has only the ice that left, so its hints leave out any crack that the win wasted.
pub fn Win.target_on(self, design: Design) -> Target? {
  par = try @length_on(design)
  var game = Game(design.level() catch _ { panic("it has just been played") })
  plan = List.filled_by(design.tides.size, turn => {
    for number in @cuts.get(turn) else [] {
      game.crack(numbered_seam(number)) catch _ { panic("it has just been played") }
    }

    game.run_tide()?.slabs.keys() else []
  })

  Target { par, budget: design.budget, plan }
}
