import widgets/shortcuts
import ./commands { commands }
import ./titled_dialog { TitledDialog }

pub view Help(on.close) {
  <TitledDialog class="help" title="How to play" on.close={on.close()}>
    <ol>
      <li>
        <b>"Crack the ice. "</b>
        "Drag along the lines between cells, or tap one. Tap your own crack to mend it."
      </li>
      <li>
        <b>"Let the tide run. "</b>
        "A slab leaves if it's cut loose from the ice and the shore, and has a clear path "
        "all the way off the chart."
      </li>
      <li>
        <b>"Leave them air. "</b>
        "The pod swims toward the sea from hole to hole, but never under more cells in a row "
        "than the calf has breath for. It doesn't swim diagonally."
      </li>
    </ol>
    <ul class="legend">
      <li><i class="in-reach"></i>"A hole here would be in reach"</li>
      <li><i class="leaving"></i>"Will leave on this tide"</li>
      <li><i class="jammed"></i>"Loose, but blocked at a red cross"</li>
      <li><i class="ridge"></i>"Ridge: too thick to cut through"</li>
      <li><i class="shoal"></i>"Shoal: ice can cross, whales can't"</li>
      <li><i class="sea"></i>"Open sea: the pod's goal"</li>
    </ul>
    <OwnChartHelp/>
    <section class="wide-only">
      <h3>"Keys"</h3>
      <p>
        "With the chart selected, the arrows move a cursor. Hold Shift to crack or mend as it goes."
      </p>
      <p>
        "In the editor, 1 to 9 choose a brush. Hold Shift to use it as the cursor goes, "
        "or press Space to paint one cell."
      </p>
      <shortcuts.Sheet commands={commands}/>
    </section>
  </TitledDialog>
}

view OwnChartHelp() {
  <section>
    <h3>"Your charts"</h3>
    <p>
      <b>"Draw one. "</b>
      "Under Levels, start a new chart, or copy any level or chart. Paint it, place the pod, draw "
      "old cracks wherever a player could crack, and set its name, breath, budget and tides. "
      "Each change is kept at once, and can be undone until you leave the editor."
    </p>
    <p>
      <b>"Win it. "</b>
      "To be played, it needs some sea, a pod in open water, and tides that change each turn and "
      "don't win it with no crack. It has no par, Hint or link until it's won. Par is the least "
      "crack of any known win, and a lower one never takes your stars, which don't count toward "
      "the 36. Editing the map, breath or tides drops the par, the stars and the game."
    </p>
    <p>
      <b>"Tune it. "</b>
      "A new budget keeps all three, and moves the line for two stars on later wins. But while "
      "it's below the best win there's no par, Hint or link, and a game that has used more opens "
      "fresh."
    </p>
    <p>
      <b>"Send it. "</b>
      "“Copy link” gives an address that holds the chart and its best win. Opening one adds that "
      "chart to yours. If you have it already, you keep your game and stars, and get the better "
      "of the two wins."
    </p>
  </section>
}
