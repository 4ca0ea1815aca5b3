import icons { Icon }
import router
import widgets/dialog { ConfirmDialog }
import widgets/shortcuts
import widgets/toasts { ToastList }
import widgets/tooltips { Tooltips }
import ./atlas { Atlas }
import ./board { Board }
import ./commands { Action, commands, editor_commands }
import ./editing
import ./editor { Editor }
import ./ending { Ending }
import ./help { Help }
import ./panel { Controls, Figures, Status }
import ./play
import ./presses
import ./rules/levels { levels }
import ./saved
import ./sharing { BrowserCopier, Copier, UncopiedLink }
import ./shelf

with Copier = BrowserCopier {}

claim before shelf.remove(_) { dialog.confirm returned true }

type Popup = atlas | help

var popup: Popup? = none
var listener = shortcuts.Listener()
live keys = if editing.chart is none { commands } else { editor_commands }

// A link may also be pasted into a tab that's already open.
task follow_link {
  restart on router.fragment()

  if sharing.open_link() { @popup = none }
}

fn run(action: Action) {
  match action {
    :run_tide => play.run_tide()
    :undo => if editing.chart is none { play.undo_last() } else { editing.undo_last() }
    :start_over => play.start_over()
    :hint => play.toggle_hint()
    :levels => @popup = :atlas
    :help => @popup = :help
    :brush(brush) => editing.choose_brush(brush)
  }
}

view Page() {
  <div
    class="page"
    on.mount={presses.listen()}
    on.keydown={if @listener.press(event, @keys) is some(chosen) { run(chosen) }}
  >
    <header>
      <h1>"Open Water " <span>"for Belugas"</span></h1>
      <button class="ghost" on.click={@popup = :atlas}><Icon name={icons.map}/>"Levels"</button>
      <button
        class="ghost icon"
        aria-label="How to play"
        data-tip="How to play"
        on.click={@popup = :help}
      >
        <Icon name={icons.circle_question_mark}/>
      </button>
      <button
        class="ghost icon"
        aria-label="Sound"
        data-tip={if saved.is_muted { "Turn the sound on" } else { "Turn the sound off" }}
        aria-pressed={not saved.is_muted}
        on.click={saved.toggle_sound()}
      >
        <Icon name={if saved.is_muted { icons.volume_x } else { icons.volume_2 }}/>
      </button>
    </header>
    if editing.chart is some(chart) { <Editor chart={chart}/> } else { <Playing/> }
    <Tooltips/>
    <ToastList/>
    <ConfirmDialog/>
    <UncopiedLink/>
    if @popup == :atlas { <Atlas on.close={@popup = none}/> }
    if @popup == :help { <Help on.close={@popup = none}/> }
  </div>
}

view Playing() {
  <main>
    <hgroup class="story">
      <p class="eyebrow">
        if play.level_index is some(index) {
          "Level {index + 1} of {levels.size}"
        } else {
          "Your chart"
        }
      </p>
      <h2>{play.name}</h2>
      <p>{play.game.level.story}</p>
    </hgroup>
    <div class="board"><Board/></div>
    <Ending game={play.shown} on.browse={@popup = :atlas}/>
    <Figures game={play.shown}/>
    <Status/>
    <Controls/>
  </main>
}
