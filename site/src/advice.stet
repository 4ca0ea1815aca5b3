// The sentence under the chart, which says how things stand.
import ./rules/forecast { Forecast }
import ./rules/game { Game, Refusal }

pub type Tone = plain | good | warning
pub data Advice { text: Text, tone: Tone = :plain }

pub fn advise(game: Game, forecast: Forecast, refusal: Refusal?, is_newcomer: Bool) -> Advice {
  tide = game.tide() else return ending(game)
  if refusal == :ridge {
    return warning("That ridge is too thick to cut through. Go along its edge.")
  }

  if is_newcomer and game.is_untouched() {
    return Advice { text: "Drag along the lines to cut ice loose, then let the tide run." }
  }

  if forecast.is_escape {
    return Advice { text: "This tide will open the way to the sea.", tone: :good }
  }

  if refusal == :out_of_crack and game.crack_left() == 0 {
    return warning("You've no crack left. Tap one of yours to mend it, or undo.")
  }

  slabs = slab_report(forecast, tide.name)
  if game.turn == game.level.tides.size - 1 {
    return warning("{slabs} It's the last tide, and the pod can't reach the sea yet.")
  }

  if not forecast.jammed.is_empty() { return warning(slabs) }
  if forecast.is_advance {
    return Advice { text: "{slabs} The pod will get nearer to the sea.", tone: :good }
  }

  if not forecast.leaving.is_empty() {
    return Advice { text: "{slabs} That won't bring the pod nearer to the sea yet." }
  }

  Advice { text: "{slabs} A hole anywhere in the violet ice is within the calf's breath." }
}

fn warning(text: Str) -> Advice { Advice { text, tone: :warning } }

fn ending(game: Game) -> Advice {
  if game.outcome() == :escaped {
    return Advice { text: "The pod is in open water.", tone: :good }
  }

  warning("The tides have run out, and the pod is still in the ice.")
}

fn slab_report(forecast: Forecast, way: Str) -> Text {
  leaving = "{forecast.leaving.size.with_noun("slab", "slabs")} will drift {way}"
  jammed = forecast.jammed.size.with_noun("loose slab is", "loose slabs are")
  match (forecast.leaving.size, forecast.jammed.size) {
    (0, 0) => "No ice is cut loose."
    (_, 0) => "{leaving}."
    (0, _) => "{jammed} blocked to the {way}."
    else => "{leaving}, but {jammed} blocked."
  }
}
