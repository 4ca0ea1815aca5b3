import icons { Icon }
import ./atlas { Atlas }
import ./board { Board }
import ./ending { Ending }
import ./panel { Controls, Figures, Status }
import ./play
import ./rules/levels { levels }

var shows_atlas = false

view Page() {
  <div class="page dark">
    <header>
      <h1>"Open Water " <span>"for Belugas"</span></h1>
      <button class="ghost" on.click={@shows_atlas = true}><Icon name={icons.map}/>"Levels"</button>
    </header>
    <main>
      <hgroup class="story">
        <p class="eyebrow">"Level {play.index + 1} of {levels.size}"</p>
        <h2>{play.game.level.name}</h2>
        <p>{play.game.level.story}</p>
      </hgroup>
      <div class="board">
        <Board/>
        <Ending game={play.shown} on.browse={@shows_atlas = true}/>
      </div>
      <Figures game={play.shown}/>
      <Status/>
      <Controls/>
    </main>
    if @shows_atlas { <Atlas on.close={@shows_atlas = false}/> }
  </div>
}
