// The dialog in which to choose a level, or one of the player's own charts.
import browser
import icons { Icon }
import ./art/scene { paint_thumbnail }
import ./editing
import ./play
import ./rules/chart { Chart }
import ./rules/design { Design }
import ./rules/level { Level }
import ./rules/levels { levels, simple_coast }
import ./rules/own_chart { OwnChart }
import ./saved
import ./shelf
import ./stars { Stars }
import ./titled_dialog { TitledDialog }
import ./travel

pub view Atlas(on.close) {
  fn start_from(level: Level) {
    travel.start_chart(level.name, Design.of(level))
    on.close()
  }

  <TitledDialog class="atlas" title="Levels" on.close={on.close()}>
    view beside_title() {
      <p id="total-stars">"{saved.progress.total_stars()} of {levels.size * 3} stars"</p>
    }
    <ol class="levels">
      for index, level in levels key index {
        <li>
          <LevelTile
            index={index}
            on.choose={
              travel.open_level(index)
              on.close()
            }
          />
          <button
            class="small ghost copy"
            aria-label="Copy level {index + 1}"
            on.click={start_from(level)}
          >
            "Copy"
          </button>
        </li>
      }
    </ol>
    <header>
      <h3>"Your charts"</h3>
      <button on.click={start_from(simple_coast)}><Icon name={icons.plus}/>"New chart"</button>
    </header>
    if shelf.ids.is_empty() {
      <p class="muted">"Draw a chart, win it, and dare a friend to do better."</p>
    }
    <ol class="own-charts" tabindex="-1">
      for id in shelf.ids {
        if shelf.get(id) is some(chart) { <OwnItem id={id} chart={chart} on.leave={on.close()}/> }
      }
    </ol>
  </TitledDialog>
}

// The mark of progress is for the game that choosing the tile would show.
view LevelTile(index: Int, on.choose) {
  var kept = saved.resume(levels[index])

  (level, is_open) = (levels[index], index == travel.level_in_play)

  <Tile
    name="{index + 1}. {level.name}"
    chart={level.chart}
    stars={saved.progress.stars(level)}
    is_open={is_open}
    is_in_progress={(if is_open { play.game } else { @kept.game }).is_in_progress()}
    on.choose={on.choose()}
  />
}

view OwnItem(id: Str, chart: OwnChart, on.leave) {
  live is_in_progress = if id == travel.chart_in_play {
    play.game.is_in_progress()
  } else {
    chart.is_in_progress()
  }

  <li>
    <Tile
      name={chart.name}
      chart={chart.design.chart()}
      stars={chart.stars}
      is_open={id == travel.chart_in_play or id == editing.chart_id}
      is_in_progress={@is_in_progress}
      on.choose={
        travel.open_chart(id)
        on.leave()
      }
    />
    <div class="actions">
      <button
        class="small ghost"
        aria-label="Edit {chart.name}"
        on.click={
          travel.edit_chart(id)
          on.leave()
        }
      >
        "Edit"
      </button>
      <button
        class="small ghost"
        aria-label="Copy {chart.name}"
        on.click={
          travel.start_chart(chart.name, chart.design)
          on.leave()
        }
      >
        "Copy"
      </button>
      <button
        class="small ghost"
        aria-label="Delete {chart.name}"
        on.click={travel.ask_to_delete(id, chart.name)}
      >
        "Delete"
      </button>
    </div>
  </li>
}

view Tile(name: Str, chart: Chart, stars: Int, is_open: Bool, is_in_progress: Bool, on.choose) {
  <button class="plain tile" aria-current={is_open} autofocus={is_open} on.click={on.choose()}>
    <Thumbnail chart={chart}/>
    <span class="name">{name}</span>
    <span class="standing">
      <Stars count={stars}/>
      if is_in_progress { <span class="badge primary">"In progress"</span> }
    </span>
  </button>
}

view Thumbnail(chart: Chart) {
  var canvas: HTMLCanvasElement? = none

  // Another tab may redraw the chart while the list is open.
  task paint {
    restart on chart, @canvas is none

    if @canvas is some(canvas) {
      loop {
        paint_thumbnail(canvas, chart)

        // A canvas comes back blank after the browser has reset its graphics.
        _ = await canvas.next_contextrestored()
      }
    }
  }

  <canvas aria-hidden="true" on.mount={@canvas = element}></canvas>
}
