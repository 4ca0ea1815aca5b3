// When a save that the browser refused is tried again, and the warning that shows until then.
//
// Each move, edit and deletion is saved through here, and then tries again with all that's unsaved,
// even if it changed nothing itself. Going to a level or a chart tries again with just the stars,
// since they're saved along with which one is open.
import ./rules/attempt { Attempt }
import ./rules/own_chart { OwnChart }
import ./saved
import ./shelf
import ./unsaved

pub fn save_level_game(attempt: Attempt) {
  saved.record_game(attempt)
  try_again()
}

pub fn change_chart(id: Str, change: fn(edit OwnChart)) {
  shelf.change(id, change)
  try_again()
}

pub fn remove_chart(id: Str) {
  shelf.remove(id)
  try_again()
}

// There may not be room for everything, so the stars go first, and the levels' games last. Stars
// and charts are merged with what another tab has saved meanwhile, but a game gives way to it.
fn try_again() {
  saved.merge_and_save_progress()
  for item in unsaved.items {
    :chart(id) = item else continue
    _ = shelf.fetch(id)
    unsaved.write_again(item)
  }

  for item in unsaved.items {
    if item is :game(_) { unsaved.write_again(item) }
  }
}

// It shows for as long as any stars, chart or game is unsaved.
pub view SaveWarning() {
  if not unsaved.items.is_empty() {
    <small class="warning unsaved" role="alert">
      "The browser won't save, so a reload would lose moves."
    </small>
  }
}
