// The player's progress, kept in the browser.
import storage
import ./rules/progress { Progress }

live slot = storage.slot("progress", Progress {})
pub live progress = @slot.value

pub fn record_win(name: Str, used: Int) { @slot.change(it => it.record_win(name, used)) }
pub fn record_visit(name: Str) { @slot.change(it => it.last_played = name) }
