// A way to win a design, as it's kept and sent. It's only believed once it has been played out.
import bytes { Bytes }
import json { Json }
import ./attempt { Attempt, Move, can_be_won, winning_length }
import ./design { Design }
import ./game { Game }
import ./grid { SeamNumber, numbered_seam }
import ./target { Target }

pub data Win { cuts: List<List<SeamNumber>> }  // The seams to crack before each tide.
pub Win is Json, Bytes

pub fn Win.of(attempt: Attempt) -> Win {
  Win { cuts: attempt.cuts().map(seams => seams.map(seam => seam.number())) }
}

fn Win.moves(self) -> List<Move> {
  var moves = List<Move>()
  for numbers in @cuts {
    if not numbers.is_empty() { moves.push(:crack(numbers.map(numbered_seam))) }
    moves.push(:tide)
  }

  moves
}

// Whether the design can be played, and won with no more crack than this.
pub spec fn is_winnable(design: Design, length: Int) -> Bool {
  design.level() returns level and can_be_won(level, length)
}

// The crack that it uses, if the design can be played and legal play bears the win out.
pub fn Win.length_on(self, design: Design) -> Int? {
  claim if result is some(length) { is_winnable(design, length) and length <= design.budget }

  level = design.level() catch _ { return none }
  winning_length(level, @moves())
}

// The plan has only the ice that left, so its hints leave out any crack that the win wasted.
pub fn Win.target_on(self, design: Design) -> Target? {
  par = try @length_on(design)
  var game = Game(design.level() catch _ { panic("it has just been played") })
  plan = List.filled_by(design.tides.size, turn => {
    for number in @cuts.get(turn) else [] {
      game.crack(numbered_seam(number)) catch _ { panic("it has just been played") }
    }

    game.run_tide()?.slabs.keys() else []
  })

  Target { par, budget: design.budget, plan }
}
