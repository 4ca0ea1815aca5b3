// The figures and the buttons beside the chart.
import icons { Icon }
import ./advice { Advice, advise }
import ./play
import ./rules/game { Game }
import ./saved
import ./saving { SaveWarning }
import ./sharing
import ./shelf
import ./travel

pub view Figures(game: Game) {
  <dl class="figures">
    <div class="tides-figure">
      <dt>"Tides before the freeze"</dt>
      <dd><Tides game={game}/></dd>
    </div>
    <div class="crack-figure">
      <dt>"Crack left"</dt>
      <dd class="spread">
        <span id="crack-left"><b>"{game.crack_left()}"</b>" of {game.level.budget}"</span>
        <small id="par">
          if play.shown_target is some(target) {
            "Use {target.par} for three stars"
            if target.most_for_two_stars() is some(most) { ", {most} for two" }
          } else if not play.is_outdated {
            "Win this chart to share it."
          }
        </small>
      </dd>
      <dd class="gauge" aria-hidden="true">
        for i in 0..game.level.budget { <i class.spent={i >= game.crack_left()}></i> }
      </dd>
    </div>
    <div>
      <dt>"Calf's breath"</dt>
      <dd id="breath">{game.level.breath.with_noun("cell", "cells")}</dd>
    </div>
    <div>
      <dt>"Ice"</dt>
      <dd id="ice">"{game.chart.ice.size} here, {game.carried_off.size} carried off"</dd>
    </div>
  </dl>
}

view Tides(game: Game) {
  <ol class="tides">
    for turn, tide in game.level.tides key turn {
      <li
        class.past={turn < game.turn}
        aria-current={if turn == game.turn and game.outcome() == :playing { "step" } else { none }}
      >
        <Icon name={icons.arrow_up} class="to-{tide.name}"/>
        {tide.name}
      </li>
    }
  </ol>
}

pub view Status() {
  // A friend who came by a link has missed the first level, which teaches the game.
  live is_newcomer =
    play.chart_id is not none and not shelf.has_star and saved.progress.total_stars() == 0

  live advice = if play.playback is some(playback) {
    Advice { text: "The tide is running {playback.passage.tide.name}…" }
  } else {
    advise(play.game, play.forecast, play.refusal, @is_newcomer)
  }

  <p class="advice tone-{@advice.tone.name}" role="status">{@advice.text}</p>
}

pub view Controls() {
  <div class="controls">
    <button class="primary" aria-disabled={not play.can_act} on.click={play.run_tide()}>
      if play.shown.tide() is some(tide) {
        "Let the tide run {tide.name}"
      } else if play.shown.outcome() == :escaped {
        "The pod is free"
      } else {
        "No more tides"
      }
    </button>
    <button disabled={not play.can_undo} on.click={play.undo_last()}>
      <Icon name={icons.undo_2}/>"Undo"
    </button>
    <button disabled={play.is_untouched} on.click={play.start_over()}>
      <Icon name={icons.rotate_ccw}/>"Start over"
    </button>
    <button
      disabled={play.shown_target is none}
      aria-pressed={play.shows_hint and play.shown_target is not none}
      on.click={play.toggle_hint()}
    >
      <Icon name={icons.lightbulb}/>"Hint"
    </button>
    if play.chart_id is some(id) {
      <button
        class="for-chart"
        aria-label="Copy link"
        disabled={play.shown_target is none}
        on.click={sharing.copy_link()}
      >
        <Icon name={icons.link}/><span>"Copy link"</span>
      </button>
      <button
        class="for-chart"
        aria-label="Edit"
        disabled={shelf.get(id) is none}
        on.click={travel.edit_chart(id)}
      >
        <Icon name={icons.pencil}/><span>"Edit"</span>
      </button>
    }
    if play.is_outdated {
      <small class="warning" role="alert">
        "Another tab has changed or deleted this chart, so this game won't be kept."
      </small>
    }
    <SaveWarning/>
  </div>
}
