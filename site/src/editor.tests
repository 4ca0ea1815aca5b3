import test_tabs { BrowserTab, TestColor, css, wait }
import ./player {
  chart, choose, choose_chart, click_and_wait, color, delete_chart, draw, edit_copy,
  edit_replayed_copy, is_snow, listed_charts, no_win, open_game, open_still, paint, pixels, text_of,
  win,
}

with test_tabs

const misplaced = "The pod must start in open water, short of the sea."

// The reason that Play is disabled, if it is.
fn problem(tab: BrowserTab) -> Text {
  expect tab.is_disabled("Play") == (tab.count(css(".tone-warning")) == 1)
  text_of(tab, ".tone-warning")
}

// The figures that play would begin with. Going there ends the editor's Undo.
fn played(tab: BrowserTab) -> Text {
  tab.click("Play")
  figures = text_of(tab, "#crack-left, #par, #ice")
  click_and_wait(tab, "Edit")
  figures
}

test "a new chart opens in the editor, and is one press from play" {
  set_time_limit(2m)
  tab = open_still()
  choose(tab, "New chart")
  expect problem(tab) == "" and tab.is_disabled("Undo") and text_of(tab, ".advice") == no_win
  expect played(tab) == "12 of 12|{no_win}|42 here, 0 carried off"
  expect listed_charts(tab) == ["My Chart"]
  delete_chart(tab, 1)
  expect text_of(tab, ".eyebrow") == "Level 1 of 12" and listed_charts(tab) == []
}

test "Play is disabled with the first problem, and a chart is kept even so" {
  set_time_limit(3m)
  tab = open_still()
  edit_copy(tab)
  for (brush, cell, reason) in [
    ("Open water", (7, 4), "The tides win this with no crack."),
    ("Ice", (2, 6), misplaced),
    ("Sea", (2, 6), misplaced),
    ("Pod", (0, 0), misplaced),
  ] {
    paint(tab, brush, [cell])
    expect problem(tab) == reason
    tab.click("Undo")
    expect problem(tab) == "" and tab.is_disabled("Undo")
  }

  paint(tab, "Ice", [(2, 6)])
  paint(tab, "Open water", [
    (15, 11), (15, 0), (14, 0), (14, 10), (13, 9), (13, 0), (12, 3), (12, 8), (11, 6), (11, 4),
  ])
  expect problem(tab) == "The chart needs some sea."
  tab.reload()
  expect problem(tab) == "The chart needs some sea." and tab.is_disabled("Undo")
  expect color(tab, 14.5, 9.5).b < 100 and color(tab, 2.5, 6.5).r > 100

  // It can't be played from the list either.
  choose(tab, css(".levels li:first-child .tile"))
  expect text_of(tab, ".eyebrow") == "Level 1 of 12"
  choose_chart(tab, 1)
  expect problem(tab) == "The chart needs some sea."
}

// Whether an old crack runs down the middle of this stretch of the picture.
fn has_crack(tab: BrowserTab, from: (F64, F64), step: (F64, F64)) -> Bool {
  tab.hover("Undo")
  wait(500ms)
  cell = pixels(tab, 1.0)
  List.filled_by(15, i => F64(i - 7)).any(i => {
    (x, y) = (from.0 + i * step.0, from.1 + i * step.1)
    tab.color_at(css(chart), x * cell, y * cell) == TestColor { r: 72, g: 112, b: 143, a: 255 }
  })
}

fn notch_cracks(tab: BrowserTab) -> (Bool, Bool) {
  (has_crack(tab, (7.0, 4.6), (0.02, 0.0)), has_crack(tab, (7.5, 5.0), (0.0, 0.02)))
}

test "old cracks lie only where a player could crack, and cost nothing in play" {
  set_time_limit(3m)
  tab = open_still()
  edit_copy(tab)
  tab.click("Old crack")
  draw(tab, [(2, 5), (2, 6)])
  expect tab.is_disabled("Undo")
  draw(tab, [(7, 4), (7, 5), (8, 5)])
  expect notch_cracks(tab) == (true, true)
  paint(tab, "Ridge", [(7, 4), (7, 5)])
  expect notch_cracks(tab) == (true, false)
  tab.click("Undo")
  expect notch_cracks(tab) == (true, true)
  tab.click("Erase crack")
  draw(tab, [(7, 4), (7, 5)])
  expect notch_cracks(tab) == (false, true)
  tab.press("ctrl+z")

  tab.click("Play")
  win(tab, [(8, 4), (8, 5)])
  expect text_of(tab, "#par, #ice") == "Use 1 for three stars, 4 for two|42 here, 1 carried off"
}

// Evenly spaced places on the chart, in cells.
data Lattice { x: F64, y: F64, spacing: F64, across: Int, down: Int }

const near_notch = Lattice { x: 5.45, y: 3.45, spacing: 0.5, across: 6, down: 6 }
const whole_chart = Lattice { x: 1.3, y: 0.3, spacing: 2.0, across: 8, down: 6 }

// The pointer is moved away first, so that its cursor isn't in the picture.
fn picture(tab: BrowserTab, lattice: Lattice) -> List<TestColor> {
  tab.hover("Undo")
  wait(500ms)
  cell = pixels(tab, 1.0)
  List.filled_by(lattice.across * lattice.down, i => {
    x = lattice.x + F64(i % lattice.across) * lattice.spacing
    y = lattice.y + F64(i / lattice.across) * lattice.spacing
    tab.color_at(css(chart), x * cell, y * cell)
  })
}

test "a chart looks the same in the editor as in play" {
  set_time_limit(3m)
  tab = open_still()
  edit_copy(tab)
  untouched = picture(tab, near_notch)
  for (brush, cell) in [("Land", (6, 3)), ("Shoal", (6, 5)), ("Ridge", (7, 5)), ("Ice", (7, 3))] {
    paint(tab, brush, [cell])
  }

  painted = picture(tab, near_notch)
  tab.click("Play")
  expect picture(tab, near_notch) == painted and painted != untouched
}

test "an editor that's first shown after another tab's edit has all of its ice" {
  set_time_limit(2m)
  first = open_still()
  edit_copy(first)
  paint(first, "Land", [(2, 6)])
  second = open_game(is_hidden: true)
  paint(first, "Open water", [(2, 6)])
  second.show()
  expect is_snow(color(second, 9.5, 6.5))
}

test "whatever frames an editor misses, its next one is that of a fresh page" {
  set_time_limit(4m)
  (has_had_frame, brush) = (each(false, true), each("Ridge", "Sea", "Pod"))
  first = open_still()
  edit_copy(first)

  // This makes every tab open in the editor.
  first.type("Tide 2", "north")
  second = open_still()
  if not has_had_frame {
    second.hide()
    second.reload()
  }

  wait(500ms)
  second.hide()
  paint(first, brush, [(3, 5), (5, 4)])
  second.show()
  expect picture(second, whole_chart) == picture(open_still(), whole_chart)
}

test "the whales go where the pod is placed" {
  set_time_limit(2m)
  tab = open_still()
  edit_copy(tab)
  paint(tab, "Open water", [(7, 7)])
  tab.hover("Undo")
  expect color(tab, 7.25, 7.4).r < 60
  paint(tab, "Pod", [(7, 7)])
  tab.click("Ice")
  expect [7.25, 7.5, 7.75].any(x => color(tab, x, 7.4).r > 200)
}

test "clicking about at random in the editor breaks nothing" {
  set_time_limit(3m)
  tab = open_still()
  edit_copy(tab)
  tab.run_random_steps(60)
}

test "the keyboard paints, places the pod and draws old cracks, a step of Undo at a time" {
  set_time_limit(3m)
  tab = open_still()
  edit_copy(tab)
  tab.focus(css(chart))
  for key in ["5", "space"] { tab.press(key) }
  expect problem(tab) == misplaced
  for key in ["7", "up", "enter"] { tab.press(key) }
  expect problem(tab) == ""

  // From the pod's cell, clear two cells of ice, and then draw the notch.
  for key in ["4", "right", "right", "shift+down", "8", "up", "up", "up", "right", "right"] {
    tab.press(key)
  }

  for key in ["shift+down", "shift+right", "shift+up"] { tab.press(key) }
  expect problem(tab) == "The tides win this with no crack."

  // The game's keys do nothing here.
  for key in ["ctrl+z", "t", "r"] { tab.press(key) }
  expect played(tab) == "8 of 8|{no_win}|42 here, 0 carried off"
  expect listed_charts(tab) == ["First Breath"] and tab.is_disabled("Undo")
  choose(tab, css(".levels li:first-child .tile"))
  expect tab.is_disabled("Undo")
}

test "one finger paints at a time, and a touch that's canceled leaves nothing behind" {
  set_time_limit(2m)
  tab = open_still()
  edit_copy(tab)
  tab.tap("Open water")
  cell = pixels(tab, 1.0)
  for is_canceled in [true, false] {
    tab.finger_down(css(chart), 4.5 * cell, 6.5 * cell)
    tab.finger_down(css(chart), 9.5 * cell, 8.5 * cell, finger: 2)
    tab.finger_up(finger: 2)
    tab.finger_move(css(chart), 6.5 * cell, 6.5 * cell)
    if is_canceled { tab.cancel_touch() } else { tab.finger_up() }
    expect tab.is_disabled("Undo") == is_canceled
  }

  expect played(tab) == "8 of 8|{no_win}|40 here, 0 carried off"
}

test "a stroke drops the par, the stars and the game, unless it's undone or changes nothing" {
  set_time_limit(3m)
  tab = open_still()
  edit_replayed_copy(tab)
  paint(tab, "Ice", [(5, 5), (8, 5)])
  expect tab.is_disabled("Undo") and text_of(tab, ".advice").starts_with("Par 3.")
  for cell in [(0, 0), (1, 0)] { paint(tab, "Shoal", [cell]) }
  tab.click("Undo")
  expect text_of(tab, ".advice") == no_win and listed_charts(tab) == ["First Breath"]
  tab.click("Undo")
  expect listed_charts(tab) == ["First Breath|In progress***"]
  expect played(tab) == "7 of 8|Use 3 for three stars, 5 for two|43 here, 0 carried off"
}
