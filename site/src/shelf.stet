// The player's own charts, kept in the browser.
import storage
import uuid
import ./rules/own_chart { OwnChart }
import ./unsaved { chart_prefix }

// Reading a chart plays out its win, so that's only done again when its text has changed.
data Slot { text: Text?, chart: OwnChart? }

var slots = Map.of(ids_in_browser(), id => (id, slot_of(unsaved.in_browser(:chart(id)))))
live other_tabs = storage.watch(chart_prefix, on.outside_change: refresh_all())

// The oldest comes first.
pub live ids = @slots.filter((_, slot) => slot.chart is not none).keys().sorted()
pub live has_star = @slots.any((_, slot) => slot.chart is some(chart) and chart.stars > 0)

pub fn get(id: Str) -> OwnChart? { @slots.get(id)?.chart }

fn ids_in_browser() -> List<Text> {
  Storage.keys(:local).filter_map(key => key.strip_prefix(chart_prefix))
}

fn chart_in(text: Text?) -> OwnChart? { OwnChart.from_text(try text) }

fn slot_of(text: Text?) -> Slot { Slot { text, chart: chart_in(text) } }

// The chart as it is now, even if this tab hasn't yet heard of another's change.
pub fn fetch(id: Str) -> OwnChart? {
  if unsaved.take_if_overtaken(:chart(id)) is some(mine) {
    merge(id, mine.seen)
  } else {
    text = unsaved.read(:chart(id))
    if text != @slots.get(id)?.text { @slots[id] = slot_of(text) }
  }

  get(id)
}

// Another tab has saved over `seen`, while this one had unsaved changes to it.
fn merge(id: Str, seen: Text?) {
  var slot = slot_of(unsaved.in_browser(:chart(id)))
  if get(id) is some(mine) and chart_in(seen) is some(base) and slot.chart is some(theirs) {
    chart = OwnChart.merged(base, mine, theirs)
    if chart != theirs {
      text = chart.to_text()
      unsaved.hold(:chart(id), text)
      slot = Slot { text, chart }
    }
  }

  @slots[id] = slot
}

fn save(id: Str, chart: OwnChart) {
  text = chart.to_text()
  unsaved.write(:chart(id), text)
  @slots[id] = Slot { text, chart }
}

pub fn refresh_all() {
  for id in Set.of(ids_in_browser() + @slots.keys()) { _ = fetch(id) }
}

// Returns the new chart's id.
pub fn add(chart: OwnChart) -> Text {
  newest = @ids.filter_map(id => uuid.parse(id)).last()
  id = "{uuid.v7_after(newest, Clock.now(), Random.bytes(16))}"
  save(id, chart)
  id
}

// A chart that has been deleted stays deleted.
pub fn change(id: Str, make_change: fn(edit OwnChart)) {
  var chart = fetch(id) else return
  make_change(edit chart)
  if chart != get(id) { save(id, chart) }
}

pub fn remove(id: Str) {
  unsaved.erase(:chart(id))
  _ = @slots.swap_remove(id)
}
