// The keys that work anywhere on the page.
import widgets/shortcuts { Command }
import ./brushes { Brush }

pub type Action = run_tide | undo | start_over | hint | levels | help | brush(Brush)

pub const commands: List<Command<Action>> = [
  Command { id: Action.run_tide, label: "Let the tide run", keys: "t" },
  Command { id: Action.undo, label: "Undo", keys: "mod+z" },
  Command { id: Action.start_over, label: "Start over", keys: "r" },
  Command { id: Action.hint, label: "Show or hide the hint", keys: "h" },
  Command { id: Action.levels, label: "Choose a level", keys: "l" },
  Command { id: Action.help, label: "How to play", keys: "?" },
]

// The editor has no game to act on, and has a digit for each brush.
pub const editor_commands: List<Command<Action>> = commands.filter(
  command => command.id is :undo | :levels | :help
)
  + Brush.all.map(brush => Command {
    id: Action.brush(brush),
    label: brush.label,
    keys: "{Int(brush) + 1}",
  })
