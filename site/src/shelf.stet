// The player's own charts, kept in the browser. Each has its own key, so nothing that's done to
// one, or that spoils it, can touch the rest.
import storage
import uuid
import ./rules/own_chart { OwnChart }

const prefix = "chart/"

// `seen` is the text that the browser had when this tab last looked. `chart` is that, plus any
// changes that the browser wouldn't store.
data Slot { chart: OwnChart?, seen: Text?, is_unstored: Bool = false }

var slots = Map.of(stored_ids(), id => (id, slot_of(stored_text(id))))
live other_tabs = storage.watch(prefix, on.outside_change: refresh_all())

// The oldest comes first.
pub live ids = @slots.filter((_, slot) => slot.chart is not none).keys().sorted()
pub live has_unstored_chart = @slots.any((_, slot) => slot.is_unstored)
pub live has_star = @slots.any((_, slot) => slot.chart is some(chart) and chart.stars > 0)

pub fn get(id: Str) -> OwnChart? { @slots.get(id)?.chart }

fn stored_ids() -> List<Text> {
  Storage.keys(:local).filter_map(key => key.strip_prefix(prefix))
}

fn stored_text(id: Str) -> Text? { Storage.get(:local, prefix + id) }

fn slot_of(seen: Text?) -> Slot {
  Slot { chart: if seen is some(text) { OwnChart.from_text(text) } else { none }, seen }
}

// The chart as it is now, even if this tab hasn't yet heard of another's change.
pub fn fetch(id: Str) -> OwnChart? {
  text = stored_text(id)
  if text != @slots.get(id)?.seen { @slots[id] = with_unstored_changes(id, slot_of(text)) }
  get(id)
}

fn with_unstored_changes(id: Str, latest: Slot) -> Slot {
  if @slots.get(id) is some(Slot { chart: some(mine), seen: some(seen), is_unstored: true })
      and OwnChart.from_text(seen) is some(base)
      and latest.chart is some(theirs) {
    chart = OwnChart.merged(base, mine, theirs)
    return Slot { chart, seen: latest.seen, is_unstored: chart != theirs }
  }

  latest
}

pub fn refresh_all() {
  for id in Set.of(stored_ids() + @slots.keys()) { _ = fetch(id) }
}

fn store(id: Str, chart: OwnChart) {
  text = chart.to_text()
  is_stored = Storage.set(:local, prefix + id, text)
  seen = if is_stored { some(text) } else { stored_text(id) }
  @slots[id] = Slot { chart, seen, is_unstored: not is_stored }
}

pub fn store_late() {
  for id in @slots.filter((_, slot) => slot.is_unstored).keys() {
    if fetch(id) is some(chart) and @slots[id].is_unstored { store(id, chart) }
  }
}

// Returns the new chart's id.
pub fn add(chart: OwnChart) -> Text {
  newest = @ids.filter_map(id => uuid.parse(id)).last()
  id = "{uuid.v7_after(newest, Clock.now(), Random.bytes(16))}"
  store(id, chart)
  id
}

// A chart that has been deleted stays deleted.
pub fn change(id: Str, make_change: fn(edit OwnChart)) {
  var chart = fetch(id) else return
  make_change(edit chart)
  if chart != get(id) { store(id, chart) }
}

pub fn remove(id: Str) {
  _ = Storage.set(:local, prefix + id, none)
  _ = @slots.swap_remove(id)
}
