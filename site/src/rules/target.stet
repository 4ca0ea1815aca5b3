// The best way that's known through a level, which sets its stars and gives its hints.
import ./grid { Cell }

pub data Target {
  par: Int,
  budget: Int,
  plan: List<List<Cell>>,  // What leaves on each tide.
}

// Three stars for matching par, two for saving half of the slack, and one for getting there.
pub fn Target.stars(self, used: Int) -> Int {
  claim 1 <= result <= 3 and (result == 3) == (used <= @par)

  if used <= @par { 3 } else if used <= @two_star_length() { 2 } else { 1 }
}

fn Target.two_star_length(self) -> Int { (@par + @budget) / 2 }

// The most crack that earns two stars, which is what the player is told. A budget of par, or
// one more, leaves no room for two.
pub fn Target.most_for_two_stars(self) -> Int? {
  claim if result is some(most) {
    most <= @budget and @stars(most) == 2 and @stars(most + 1) == 1
  } else {
    every used in 0..=@budget { @stars(used) != 2 }
  }

  if @two_star_length() > @par { @two_star_length() } else { none }
}

// The stars on a win's card. A win that has just been made shows what it `earned`, even if par has
// fallen since. One that Undo has brought back goes by today's line, but a higher budget can't give
// it more than the `chart_stars` that its chart has. A level's budget never changes, so it has
// none.
pub fn Target.card_stars(self, used: Int, earned: Int?, chart_stars: Int?) -> Int {
  claim if earned is some(stars) {
    result == stars
  } else {
    result <= @stars(used) and (result == @stars(used) or result == chart_stars)
  }

  claim if earned is none and chart_stars is some(most) { result <= most }

  earned else min(@stars(used), chart_stars else 3)
}

// So a level's shortest win is also its best.
pub proof fn less_crack_never_loses_stars(target: Target, less: Int, more: Int) {
  require less <= more
  claim target.stars(less) >= target.stars(more)
}
