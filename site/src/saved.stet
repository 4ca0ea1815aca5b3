// The player's progress, their games and their choice of sound, kept in the browser.
import storage
import ./rules/attempt { Attempt }
import ./rules/level { Level }
import ./rules/progress { Progress }

live slot = storage.slot("progress", Progress {})
live muting = storage.slot("muted", false)
pub live progress = @slot.value
pub live is_muted = @muting.value

pub fn record_win(name: Str, used: Int) { @slot.change(it => it.record_win(name, used)) }

pub fn record_visit(name: Str) {
  @slot.change(it => {
    it.last_played = name
    it.last_chart = ""
  })
}

pub fn record_chart_visit(id: Str) { @slot.change(it => it.last_chart = id) }
pub fn toggle_sound() { @muting.set(not @is_muted) }

// The games that the browser wouldn't store, by key. They last until the page is closed.
var unstored = Map<Text, Text>()
pub live has_unstored_game = not @unstored.is_empty()

// Each level has its own key, so neither another tab's move nor a spoiled game can touch the rest.
fn key_of(level: Level) -> Text { "game/{level.name}" }

pub fn keep(attempt: Attempt) {
  (key, text) = (key_of(attempt.game.level), attempt.to_text())
  if Storage.set(:local, key, text) {
    _ = @unstored.swap_remove(key)
  } else {
    @unstored[key] = text
  }
}

pub fn resume(level: Level) -> Attempt {
  key = key_of(level)
  if @unstored.get(key) is some(text) { return Attempt.resume(level, text) }
  Attempt.resume(level, Storage.get(:local, key) else return Attempt(level))
}
