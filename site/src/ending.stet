// The card that heads the panel when a game is over.
import ./board { note_press_on_cover }
import ./play
import ./rules/game { Game }
import ./rules/level { Level }
import ./rules/levels { levels }
import ./saved
import ./stars { Stars }

pub view Ending(game: Game, on.browse) {
  match game.outcome() {
    :playing => {}
    :escaped => <Escaped level={game.level} used={game.drawn.size} on.browse={on.browse()}/>
    :frozen_in => <FrozenIn/>
  }
}

view Escaped(level: Level, used: Int, on.browse) {
  live rescued = levels.count(other => saved.progress.stars(other) > 0)

  <section
    class="ending"
    aria-labelledby="ending-title"
    on.pointerdown={note_press_on_cover(event)}
  >
    <Stars count={level.stars(used)}/>
    <h2 id="ending-title">
      if @rescued == levels.size { "Every pod is free" } else { "Open water!" }
    </h2>
    <p>"You used {used} of your {level.budget} lengths of crack. {verdict(level, used)}"</p>
    <footer>
      if play.index + 1 < levels.size {
        <button class="primary" autofocus on.click={play.open(play.index + 1)}>"Next level"</button>
      } else {
        <button class="primary" autofocus on.click={on.browse()}>"See all levels"</button>
      }
      <button on.click={play.start_over()}>"Play again"</button>
    </footer>
  </section>
}

fn verdict(level: Level, used: Int) -> Text {
  if used < level.par() { return "That beats the best way that we knew!" }
  if used == level.par() { return "We know of no better way." }
  "It can be done with {level.par()}."
}

view FrozenIn() {
  <section
    class="ending"
    aria-labelledby="ending-title"
    on.pointerdown={note_press_on_cover(event)}
  >
    <h2 id="ending-title">"The freeze has set in"</h2>
    <p>"The pod has air, but no way out. They're counting on you to try again."</p>
    <footer>
      <button class="primary" autofocus on.click={play.start_over()}>"Try again"</button>
      <button on.click={play.undo_last()}>"Back one tide"</button>
    </footer>
  </section>
}
