// Going from one level or chart to another, and in and out of the editor.
import browser
import widgets/dialog
import ./editing
import ./play
import ./rules/design { Design }
import ./rules/own_chart { Name, OwnChart }
import ./saved
import ./saving
import ./shelf

// What's being played, which is nothing while the editor is open.
pub live level_in_play = if editing.chart_id is none { play.level_index } else { none }

pub live chart_in_play = if editing.chart_id is none and not play.is_outdated {
  play.chart_id
} else {
  none
}

// Choosing the level or the chart that's under way just goes back to it.
pub fn open_level(index: Int) {
  is_under_way = index == @level_in_play
  editing.close()
  if not is_under_way { play.open_level(index) }
}

// One that can't be played opens in the editor.
pub fn open_chart(id: Str) {
  editing.settle()
  chart = shelf.fetch(id) else return
  if id == @chart_in_play { return }
  if chart.design.problem() is not none { return edit_chart(id) }
  editing.close()
  play.open_chart(id, chart)
}

pub fn edit_chart(id: Str) {
  play.settle()
  editing.open(id)

  // On a phone, Edit may be far down the page.
  window.scroll_to(0, 0)
}

pub fn play_edited_chart() { open_chart(editing.chart_id else return) }

pub fn start_chart(name: Name, design: Design) { edit_chart(shelf.add(OwnChart(name, design))) }

pub action ask_to_delete(id: Text, name: Text) {
  skip if running

  detail = "Its map, its stars and its game will be gone for good."
  if await dialog.confirm(
    "Delete “{name}”?",
    detail: detail,
    accept: "Delete",
    is_destructive: true,
  ) {
    is_open = id == (editing.chart_id else play.chart_id)
    saving.remove_chart(id)
    if is_open { play.open_level(saved.progress.last_index()) }
  }
}
