// The screen on which the player draws a chart.
import icons { Icon }
import ./brushes { Brush }
import ./easel { Easel }
import ./editing
import ./rules/own_chart { OwnChart }
import ./saving { SaveWarning }
import ./settings { Settings }
import ./stars { Stars }
import ./travel

pub view Editor(chart: OwnChart) {
  <main class="editor">
    <hgroup class="story">
      <p class="eyebrow">"Editing"</p>
      <h2>{chart.name}</h2>
    </hgroup>
    <div class="board">
      <Easel design={editing.design else chart.design}/>
      <p class="hint">"The name, breath, budget and tides are below."</p>
    </div>
    <Brushes/>
    <Settings chart={chart}/>
    <Standing chart={chart}/>
    <div class="controls">
      <button disabled={not editing.can_undo} on.click={editing.undo_last()}>
        <Icon name={icons.undo_2}/>"Undo"
      </button>
      <button
        class="primary"
        disabled={editing.problem is not none}
        on.click={travel.play_edited_chart()}
      >
        <Icon name={icons.play}/>"Play"
      </button>
      <SaveWarning/>
    </div>
  </main>
}

view Brushes() {
  <div class="brushes" role="group" aria-label="Brushes">
    for brush in Brush.all {
      <button aria-pressed={brush == editing.brush} on.click={editing.choose_brush(brush)}>
        match brush {
          :pod => <Icon name={icons.fish}/>
          :crack => <Icon name={icons.activity}/>
          :eraser => <Icon name={icons.eraser}/>
          else => <i class="swatch {brush.name}"></i>
        }
        {brush.label}
      </button>
    }
  </div>
}

// Why the chart can't be played, or else what an edit would cost.
view Standing(chart: OwnChart) {
  <p class="advice" class.tone-warning={editing.problem is not none} role="status">
    if editing.problem is some(problem) {
      {problem.message}
    } else if chart.par() is some(par) {
      <Stars count={chart.stars}/>
      "Par {par}. Editing the map, breath or tides drops the par, stars and game. "
      "A new budget keeps what it can pay for."
    } else if chart.best_win is some(best) {
      <Stars count={chart.stars}/>
      "The best win needs a budget of {best.length}. Raise it, or win this chart to share it."
    } else {
      "Win this chart to share it."
    }
  </p>
}
