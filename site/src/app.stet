import ./board { Board }
import ./panel { Controls, Figures, Status }
import ./play

view Page() {
  <div class="page dark">
    <header><h1>"Open Water " <span>"for Belugas"</span></h1></header>
    <main>
      <hgroup class="story">
        <h2>{play.game.level.name}</h2>
        <p>{play.game.level.story}</p>
      </hgroup>
      <div class="board"><Board/></div>
      <Figures game={play.shown}/>
      <Status/>
      <Controls/>
    </main>
  </div>
}
