// Going from one level or chart to another.
import widgets/dialog
import ./play
import ./rules/design { Design }
import ./rules/own_chart { Name, OwnChart }
import ./saved
import ./shelf

// Choosing the level or the chart that's under way just goes back to it.
pub fn open_level(index: Int) {
  if index != play.level_index { play.open_level(index) }
}

pub fn open_chart(id: Str) {
  chart = shelf.fetch(id) else return
  if id != play.chart_id or play.is_outdated { play.open_chart(id, chart) }
}

pub fn start_chart(name: Name, design: Design) { open_chart(shelf.add(OwnChart(name, design))) }

pub action ask_to_delete(id: Text, name: Text) {
  skip if running

  detail = "Its map, its stars and its game will be gone for good."
  if await dialog.confirm("Delete “{name}”?", detail: detail, accept: "Delete", is_destructive: true) {
    shelf.remove(id)
    if id == play.chart_id { open_level(saved.progress.last_index()) }
  }
}
