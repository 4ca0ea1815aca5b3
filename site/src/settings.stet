// The editor's fields for a chart's name, breath, budget and tides.
import icons { Icon }
import ./editing { Field }
import ./rules/design { Tides, largest_budget, longest_breath, most_tides }
import ./rules/grid { Tide }
import ./rules/own_chart { OwnChart, longest_name }

pub view Settings(chart: OwnChart) {
  <div class="settings">
    <Typed field={:name} label="Name" kept={chart.name}>
      "Use 1 to {longest_name} characters."
    </Typed>
    <label>
      "Breath"
      <select value={Int(chart.design.breath)} on.change={editing.set_breath(value)}>
        for cells in 1..=longest_breath { <option value={cells}>"{cells}"</option> }
      </select>
    </label>
    <Typed field={:budget} label="Budget" kept="{chart.design.budget}">
      "Use 1 to {largest_budget}."
    </Typed>
    <TideFields tides={chart.design.tides}/>
  </div>
}

// The children say what may be typed.
view Typed(field: Field, label: Str, kept: Str, children: view()) {
  live typing = if editing.typing?.field == field { editing.typing } else { none }
  live is_refused = @typing?.is_refused == true

  <div>
    <label>
      {label}
      <input
        inputmode={if field == :budget { "numeric" } else { "text" }}
        autocomplete="off"
        aria-invalid={@is_refused}
        value={@typing?.text else kept}
        on.input={editing.type_in(field, value)}
        on.change={editing.end_typing()}
        on.blur={editing.end_typing()}
      />
    </label>
    if @is_refused { <small class="warning" role="alert">children()</small> }
  </div>
}

view TideFields(tides: Tides) {
  <div class="tide-fields" role="group" aria-labelledby="tides-label">
    <span id="tides-label">"Tides"</span>
    <button
      class="small icon"
      aria-label="Remove the last tide"
      data-tip="Remove the last tide"
      disabled={tides.size == 1}
      on.click={editing.remove_tide()}
    >
      <Icon name={icons.minus}/>
    </button>
    <button
      class="small icon"
      aria-label="Add a tide"
      data-tip="Add a tide"
      disabled={tides.size == most_tides}
      on.click={editing.add_tide()}
    >
      <Icon name={icons.plus}/>
    </button>
    <div>
      for turn, tide in tides key turn {
        <select aria-label="Tide {turn + 1}" value={tide} on.change={editing.set_tide(turn, value)}>
          for choice in Tide.all { <option value={choice.name}>{choice.name}</option> }
        </select>
      }
    </div>
  </div>
}
