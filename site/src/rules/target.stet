// The best way that's known through a level, which sets its stars and gives its hints.
import ./grid { Cell }

pub data Target {
  par: Int,
  budget: Int,
  plan: List<List<Cell>>,  // What leaves on each tide.
}

// Three stars for matching par, two for saving half of the slack, and one for getting there.
pub fn Target.stars(self, used: Int) -> Int {
  claim 1 <= result <= 3 and (result == 3) == (used <= @par)

  if used <= @par { 3 } else if used <= @two_star_length() { 2 } else { 1 }
}

fn Target.two_star_length(self) -> Int { (@par + @budget) / 2 }

// The most crack that earns two stars, which is what the player is told. A budget of par, or
// one more, leaves no room for two.
pub fn Target.most_for_two_stars(self) -> Int? {
  claim if result is some(most) {
    most <= @budget and @stars(most) == 2 and @stars(most + 1) == 1
  } else {
    every used in 0..=@budget { @stars(used) != 2 }
  }

  if @two_star_length() > @par { @two_star_length() } else { none }
}

// So a level's shortest win is also its best.
pub proof fn less_crack_never_loses_stars(target: Target, less: Int, more: Int) {
  require less <= more
  claim target.stars(less) >= target.stars(more)
}
