// The card that heads the panel when a game is over.
import ./play
import ./rules/game { Game }
import ./rules/levels { levels }
import ./rules/target { Target }
import ./saved
import ./sharing
import ./stars { Stars }

pub view Ending(game: Game, on.browse) {
  match game.outcome() {
    :playing => {}
    :escaped => <Escaped
      target={play.shown_target}
      budget={game.level.budget}
      used={game.drawn.size}
      on.browse={on.browse()}
    />
    :frozen_in => <FrozenIn/>
  }
}

// A chart that another tab has changed has no target any more.
view Escaped(target: Target?, budget: Int, used: Int, on.browse) {
  live rescued = levels.count(other => saved.progress.stars(other) > 0)

  <section class="ending" aria-labelledby="ending-title">
    if play.card_stars is some(count) { <Stars count={count}/> }
    <h2 id="ending-title">
      if play.chart_id is none and @rescued == levels.size {
        "Every pod is free"
      } else {
        "Open water!"
      }
    </h2>
    <p>
      "You used {used} of your {budget} lengths of crack."
      if target is some(known) { " {verdict(known, used)}" }
    </p>
    <footer>
      if play.level_index is some(index) and index + 1 < levels.size {
        <button class="primary" autofocus on.click={play.open_level(index + 1)}>
          "Next level"
        </button>
      } else if play.chart_id is not none and target is not none {
        <button class="primary" autofocus on.click={sharing.copy_link()}>"Copy link"</button>
      } else {
        <button class="primary" autofocus on.click={on.browse()}>"See all levels"</button>
      }
      <button on.click={play.start_over()}>"Play again"</button>
    </footer>
  </section>
}

fn verdict(target: Target, used: Int) -> Text {
  if used < target.par { return "That beats the best way that we knew!" }
  if used == target.par { return "We know of no better way." }
  "It can be done with {target.par}."
}

view FrozenIn() {
  <section class="ending" aria-labelledby="ending-title">
    <h2 id="ending-title">"The freeze has set in"</h2>
    <p>"The pod has air, but no way out. They're counting on you to try again."</p>
    <footer>
      <button class="primary" autofocus on.click={play.start_over()}>"Try again"</button>
      <button on.click={play.undo_last()}>"Back one tide"</button>
    </footer>
  </section>
}
