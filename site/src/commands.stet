// The keys that work anywhere on the page.
import widgets/shortcuts { Command }

pub type Action = run_tide | undo | start_over | hint | levels | help

pub const commands: List<Command<Action>> = [
  Command { id: Action.run_tide, label: "Let the tide run", keys: "t" },
  Command { id: Action.undo, label: "Undo", keys: "mod+z" },
  Command { id: Action.start_over, label: "Start over", keys: "r" },
  Command { id: Action.hint, label: "Show or hide the hint", keys: "h" },
  Command { id: Action.levels, label: "Choose a level", keys: "l" },
  Command { id: Action.help, label: "How to play", keys: "?" },
]
