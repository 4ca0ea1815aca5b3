// The game on the canvas, and the hint under it.
import browser
import ./art/scene { Painter, Scene }
import ./canvas { Canvas, Frame, animate }
import ./play
import ./rules/hint { Hint }

pub view Board() {
  <Canvas
    aria-label="Chart of the ice. The arrows move a cursor, and crack or mend while Shift is held."
    on.mount={await animate(element, () => play.game.level.chart, paint)}
    on.press={play.press(value.id, value.place)}
    on.move={play.move(value.id, value.place)}
    on.release={play.release(value.id, value.place)}
    on.cancel={play.cancel(value.id)}
    on.leave={play.hide_cursor()}
    on.arrow={play.step_cursor(value.way, is_cutting: value.has_shift)}
  />
  if play.hint is some(hint) { <p class="hint">{describe(hint)}</p> }
}

fn describe(hint: Hint) -> Text {
  match hint {
    :cut(_) => "Cut along the dashed line."
    :run_tide => "Now let the tide run."
    :off_course => "The way we know won't work from here. Undo to see it."
  }
}

fn current_scene() -> Scene {
  Scene {
    game: play.game,
    forecast: play.forecast,
    playback: play.playback,
    elapsed: play.elapsed,
    hint: if play.hint is some(:cut(seams)) { seams } else { [] },
    tip: play.tip,
  }
}

fn paint(edit painter: Painter, frame: Frame) {
  if painter.chart != play.game.level.chart { painter = painter.for_chart(play.game.level.chart) }
  play.pass_time(frame.seconds)
  scene = current_scene()
  painter.advance(scene, frame.motion)
  painter.paint(scene)
}
