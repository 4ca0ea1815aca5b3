// The player's progress, their games on the levels and their choice of sound, kept in the browser.
import json
import storage
import ./rules/attempt { Attempt }
import ./rules/level { Level }
import ./rules/progress { Progress }
import ./unsaved { progress_key }

live slot = storage.slot(progress_key, Progress {})
live muting = storage.slot("muted", false)
pub live progress = @slot.value
pub live is_muted = @muting.value

pub fn record_win(name: Str, used: Int) { change_progress(it => it.record_win(name, used)) }

pub fn record_visit(name: Str) {
  change_progress(it => {
    it.last_played = name
    it.last_chart = ""
  })
}

pub fn record_chart_visit(id: Str) { change_progress(it => it.last_chart = id) }

fn change_progress(change: pure fn(edit Progress)) {
  @slot.change(change)
  merge_and_save_progress()
}

// A slot that has failed to save stops following other tabs, so their wins are read here. It counts
// as unsaved only if a reload would lose a win, and not just which level is open.
pub fn merge_and_save_progress() {
  unsaved.drop(:stars)
  if not @slot.has_failed { return }
  theirs = json.try_decode<Progress>(unsaved.in_browser(:stars) else "") else Progress {}
  var merged = Progress { ..@progress, shortest: theirs.shortest }
  merged.add_wins(@progress)
  @slot.set(merged)
  if @slot.has_failed and merged.shortest != theirs.shortest {
    unsaved.hold(:stars, json.encode(merged))
  }
}

pub fn toggle_sound() { @muting.set(not @is_muted) }

pub fn record_game(attempt: Attempt) {
  unsaved.write(:game(attempt.game.level.name), attempt.to_text())
}

pub fn resume(level: Level) -> Attempt {
  Attempt.resume(level, unsaved.read(:game(level.name)) else return Attempt(level))
}
