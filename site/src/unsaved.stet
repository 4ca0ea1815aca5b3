// Writes to the browser, and holds on to whatever it refuses, until there's room or the page is
// closed. saving.stet says when that's tried again.

pub const progress_key = "progress"
pub const chart_prefix = "chart/"

// Each has a key of its own, so nothing that's done to one, or that spoils it, can touch the rest.
pub type Item = stars | chart(id: Text) | game(level_name: Text)

fn Item.key(self) -> Text {
  match self {
    :stars => progress_key
    :chart(id) => chart_prefix + id
    :game(level_name) => "game/{level_name}"
  }
}

// `text` is what this tab would have saved, and `seen` is what the browser had instead.
pub data Unsaved { text: Text, seen: Text? }

var held = Map<Item, Unsaved>()

pub live items = @held.keys()

pub fn hold(item: Item, text: Str) { @held[item] = Unsaved { text, seen: in_browser(item) } }

pub fn drop(item: Item) { _ = @held.swap_remove(item) }

pub fn in_browser(item: Item) -> Text? { Storage.get(:local, item.key()) }

// What this tab holds, unless another has saved that item since, and otherwise what's been saved.
pub fn read(item: Item) -> Text? {
  latest = in_browser(item)
  if @held.get(item) is some(mine) and mine.seen == latest { mine.text } else { latest }
}

pub fn write(item: Item, text: Str) {
  if Storage.set(:local, item.key(), text) { drop(item) } else { hold(item, text) }
}

pub fn erase(item: Item) {
  _ = Storage.set(:local, item.key(), none)
  drop(item)
}

// If another tab has saved this item since it was held, this lets go of it, and returns it.
pub fn take_if_overtaken(item: Item) -> Unsaved? {
  if (try @held.get(item)).seen == in_browser(item) { none } else { @held.swap_remove(item) }
}

// This never replaces what another tab has saved meanwhile.
pub fn write_again(item: Item) {
  _ = take_if_overtaken(item)
  if @held.get(item) is some(mine) { write(item, mine.text) }
}
