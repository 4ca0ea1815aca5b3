import icons { Icon }
import widgets/dialog { Dialog }
import widgets/shortcuts
import ./board { note_press_on_cover }
import ./commands { commands }

pub view Help(on.close) {
  <Dialog
    class="help"
    aria-label="How to play"
    on.close={on.close()}
    on.pointerdown={note_press_on_cover(event)}
  >
    <header>
      <h2>"How to play"</h2>
      <button class="ghost icon" aria-label="Close" on.click={on.close()}>
        <Icon name={icons.x}/>
      </button>
    </header>
    <ol>
      <li>
        <b>"Crack the ice. "</b>
        "Drag along the lines between cells, or tap one. Tap your own crack to mend it."
      </li>
      <li>
        <b>"Let the tide run. "</b>
        "A slab leaves if it's cut loose from the ice and the shore, and has a clear path "
        "all the way off the chart."
      </li>
      <li>
        <b>"Leave them air. "</b>
        "The pod swims toward the sea from hole to hole, but never under more cells in a row "
        "than the calf has breath for. It doesn't swim diagonally."
      </li>
    </ol>
    <ul class="legend">
      <li><i class="in-reach"></i>"A hole here would be in reach"</li>
      <li><i class="leaving"></i>"Will leave on this tide"</li>
      <li><i class="jammed"></i>"Loose, but blocked at a red cross"</li>
      <li><i class="ridge"></i>"Ridge: too thick to cut through"</li>
      <li><i class="shoal"></i>"Shoal: ice can cross, whales can't"</li>
      <li><i class="sea"></i>"Open sea: the pod's goal"</li>
    </ul>
    <section class="wide-only">
      <h3>"Keys"</h3>
      <p>
        "With the chart selected, the arrows move a cursor. Hold Shift to crack or mend as it goes."
      </p>
      <shortcuts.Sheet commands={commands}/>
    </section>
  </Dialog>
}
