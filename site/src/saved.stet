// The player's progress, their games and their choice of sound, kept in the browser.
import json
import storage
import ./rules/attempt { Attempt }
import ./rules/level { Level }
import ./rules/progress { Progress }
import ./shelf

const progress_key = "progress"

live slot = storage.slot(progress_key, Progress {})
live muting = storage.slot("muted", false)
pub live progress = @slot.value
pub live is_muted = @muting.value

// A game that the browser wouldn't store, and the text that it had for that level instead.
data Unstored { text: Text, seen: Text? }

// What the browser wouldn't store lasts until there's room for it, or the page is closed.
var unstored_games = Map<Text, Unstored>()
var has_unstored_win = false

pub live has_unstored =
  @has_unstored_win or not @unstored_games.is_empty() or shelf.has_unstored_chart

pub fn record_win(name: Str, used: Int) {
  @slot.change(it => it.record_win(name, used))
  store_progress_late()
}

pub fn record_visit(name: Str) {
  @slot.change(it => {
    it.last_played = name
    it.last_chart = ""
  })

  store_progress_late()
}

pub fn record_chart_visit(id: Str) {
  @slot.change(it => it.last_chart = id)
  store_progress_late()
}

pub fn toggle_sound() { @muting.set(not @is_muted) }

// A slot that has failed to save stops following other tabs, so their wins are read here.
fn store_progress_late() {
  @has_unstored_win = false
  if not @slot.has_failed { return }
  text = Storage.get(:local, progress_key) else ""
  stored = json.try_decode<Progress>(text) else Progress {}
  var merged = Progress { ..@progress, shortest: stored.shortest }
  merged.add_wins(@progress)
  @slot.set(merged)
  @has_unstored_win = @slot.has_failed and merged.shortest != stored.shortest
}

// Each level has its own key, so neither another tab's move nor a spoiled game can touch the rest.
fn key_of(level: Level) -> Text { "game/{level.name}" }

pub fn keep(attempt: Attempt) { store_game(key_of(attempt.game.level), attempt.to_text()) }

fn store_game(key: Str, text: Str) {
  if Storage.set(:local, key, text) {
    _ = @unstored_games.swap_remove(key)
  } else {
    @unstored_games[key] = Unstored { text, seen: Storage.get(:local, key) }
  }
}

// There's none if another tab has moved on that level since, as its game is then the one to keep.
fn unstored_game(key: Str) -> Text? {
  game = try @unstored_games.get(key)
  if game.seen == Storage.get(:local, key) { game.text } else { none }
}

pub fn resume(level: Level) -> Attempt {
  key = key_of(level)
  Attempt.resume(level, unstored_game(key) else Storage.get(:local, key) else return Attempt(level))
}

// Tries again with all that the browser wouldn't store. Each move and each edit ends with this.
pub fn store_late() {
  store_progress_late()
  shelf.store_late()
  for key in @unstored_games.keys() {
    match unstored_game(key) {
      some(text) => store_game(key, text)
      none => _ = @unstored_games.swap_remove(key)
    }
  }
}
