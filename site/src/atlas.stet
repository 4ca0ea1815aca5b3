// The dialog in which to choose a level.
import browser
import icons { Icon }
import widgets/dialog { Dialog }
import ./art/scene { paint_thumbnail }
import ./board { note_press_on_cover }
import ./play
import ./rules/levels { levels }
import ./saved
import ./stars { Stars }

pub view Atlas(on.close) {
  <Dialog
    class="atlas"
    aria-label="Levels"
    on.close={on.close()}
    on.pointerdown={note_press_on_cover(event)}
  >
    <header>
      <h2>"Levels"</h2>
      <p id="total-stars">"{saved.progress.total_stars()} of {levels.size * 3} stars"</p>
      <button class="ghost icon" aria-label="Close" on.click={on.close()}>
        <Icon name={icons.x}/>
      </button>
    </header>
    <ol>
      for index, level in levels key index {
        <li>
          <button
            class="plain"
            aria-current={index == play.index}
            autofocus={index == play.index}
            on.click={
              // Choosing the level that's under way just goes back to it.
              if index != play.index { play.open(index) }
              on.close()
            }
          >
            <canvas aria-hidden="true" on.mount={paint_thumbnail(element, level)}></canvas>
            <span class="name">"{index + 1}. {level.name}"</span>
            <span class="standing">
              <Stars count={saved.progress.stars(level)}/>
              <ProgressMark index={index}/>
            </span>
          </button>
        </li>
      }
    </ol>
  </Dialog>
}

// The mark is for the game that choosing the level would show.
view ProgressMark(index: Int) {
  var kept = saved.resume(levels[index])

  game = if index == play.index { play.game } else { @kept.game }

  if game.is_in_progress() { <span class="badge primary">"In progress"</span> }
}
