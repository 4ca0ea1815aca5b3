// The player's progress and their choice of sound, kept in the browser.
import storage
import ./rules/progress { Progress }

live slot = storage.slot("progress", Progress {})
live muting = storage.slot("muted", false)
pub live progress = @slot.value
pub live is_muted = @muting.value

pub fn record_win(name: Str, used: Int) { @slot.change(it => it.record_win(name, used)) }
pub fn record_visit(name: Str) { @slot.change(it => it.last_played = name) }
pub fn toggle_sound() { @muting.set(not @is_muted) }
