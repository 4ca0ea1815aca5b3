import test_tabs { BrowserTab, becomes_true, css, wait }
import ./player {
  begin_stroke, chart, choose_level, color, draw, is_snow, is_water, open_game, pixels, point,
  run_tide, start_tide, tap, text_of,
}
import ./rules/helpers { first_notch }

with test_tabs

test "a drag cracks the ice, and the tide takes the slab" {
  tab = open_game()
  expect text_of(tab, "#crack-left") == "8 of 8" and text_of(tab, "#breath") == "3 cells"
  expect text_of(tab, "#ice") == "43 here, 0 carried off"
  expect is_snow(color(tab, 8.5, 4.5)) and not is_water(color(tab, 7.5, 4.5))

  draw(tab, first_notch)
  expect text_of(tab, "#crack-left") == "5 of 8" and tab.count(css(".gauge .spent")) == 3
  run_tide(tab)
  expect text_of(tab, "#ice") == "42 here, 1 carried off"
  expect is_water(color(tab, 7.5, 4.5)) and is_snow(color(tab, 8.5, 4.5))
}

test "a tap cracks a seam, and a second tap mends it" {
  tab = open_game()
  tap(tab, 9.5, 6.1)
  expect text_of(tab, "#crack-left") == "7 of 8" and not is_snow(color(tab, 9.5, 6.0))
  tap(tab, 9.5, 5.9)
  expect text_of(tab, "#crack-left") == "8 of 8" and color(tab, 9.5, 6.0).r > 170
}

test "a finger that slips a few pixels as it taps a crack still mends it" {
  tab = open_game()
  tab.resize(360, 740)
  tap(tab, 9.5, 6.0)
  expect text_of(tab, "#crack-left") == "7 of 8"
  (x, y) = (pixels(tab, 9.5), pixels(tab, 6.0))
  tab.finger_down(css(chart), x + 1.0, y)
  tab.finger_move(css(chart), x - 3.0, y)
  tab.finger_up()
  expect text_of(tab, "#crack-left") == "8 of 8"
}

test "a drag that goes round the outside of the chart doesn't cut across it" {
  tab = open_game()
  begin_stroke(tab, [(6, 1), (6, -1), (17, -1), (17, 7)])
  point(tab, 10.0, 7.0)
  tab.pointer_up()

  // Coming back in from the east, the pointer passed along just one seam of the ice.
  expect text_of(tab, "#crack-left") == "7 of 8"
}

test "a stroke is one step of Undo, and a stroke that changes nothing is none" {
  tab = open_game()
  draw(tab, [(5, 6), (8, 6), (5, 6)])
  draw(tab, [(13, 5), (15, 5)])
  expect tab.is_disabled("Undo") and tab.is_disabled("Start over")
  draw(tab, [(5, 6), (7, 6)])
  draw(tab, [(5, 7), (8, 7)])
  tab.click("Undo")
  expect text_of(tab, "#crack-left") == "6 of 8"
}

test "a tide can be undone, and so can starting over" {
  tab = open_game()
  draw(tab, [(5, 4), (5, 5), (6, 5), (6, 4)])
  run_tide(tab)
  expect text_of(tab, ".tides .past") == "north" and text_of(tab, "[aria-current=step]") == "east"
  tab.click("Start over")
  expect text_of(tab, "#ice") == "43 here, 0 carried off"
    and text_of(tab, "#crack-left") == "8 of 8"
  tab.click("Undo")
  expect text_of(tab, "#ice") == "42 here, 1 carried off"
  tab.click("Undo")
  expect text_of(tab, "#ice") == "43 here, 0 carried off"
    and text_of(tab, "#crack-left") == "5 of 8"
  expect tab.is_visible("Let the tide run north")
}

test "a second finger doesn't draw, and a touch that's canceled leaves nothing behind" {
  tab = open_game()
  cell = pixels(tab, 1.0)
  tab.finger_down(css(chart), 5.0 * cell, 6.0 * cell)
  tab.finger_down(css(chart), 5.0 * cell, 8.0 * cell, finger: 2)
  tab.finger_move(css(chart), 9.0 * cell, 8.0 * cell, finger: 2)
  tab.finger_up(finger: 2)
  tab.finger_move(css(chart), 7.0 * cell, 6.0 * cell)
  expect text_of(tab, "#crack-left") == "6 of 8"
  tab.cancel_touch()
  expect text_of(tab, "#crack-left") == "8 of 8" and tab.is_disabled("Undo")
}

test "a slab is seen to slide off, and nothing can be drawn until it has" {
  tab = open_game()
  draw(tab, [(5, 4), (5, 6), (6, 6), (6, 4)])
  start_tide(tab)
  expect text_of(tab, ".advice") == "The tide is running north…"
  expect tab.is_disabled("Let the tide run north")
  expect text_of(tab, "#ice") == "43 here, 0 carried off"
  draw(tab, [(8, 6), (10, 6)])

  // A second after it set off, the slab is halfway over the shoals.
  wait(500ms)
  expect is_snow(color(tab, 5.5, 2.2))
  expect becomes_true(5s, () => tab.is_visible("Let the tide run east"))
  expect text_of(tab, "#crack-left") == "3 of 8" and not is_snow(color(tab, 5.5, 2.2))
}

test "Undo stops a tide that's still running" {
  tab = open_game()
  draw(tab, first_notch)
  start_tide(tab)
  tab.click("Undo")
  wait(5s)
  expect text_of(tab, "#ice") == "43 here, 0 carried off"
  expect text_of(tab, ".advice") == "This tide will open the way to the sea."
}

test "someone who asks for less motion sees a turn's end at once" {
  tab = open_game()
  tab.set_reduced_motion(true)
  draw(tab, first_notch)
  start_tide(tab)
  expect text_of(tab, "#ice") == "42 here, 1 carried off"
}

// Whether anything white shows in the water near this place.
fn sees_whales(tab: BrowserTab, x: F64, y: F64) -> Bool {
  wait(1s)
  cell = pixels(tab, 1.0)
  for i in 0..49 {
    (across, down) = (x + F64(i % 7 - 3) / 4.0, y + F64(i / 7 - 3) / 4.0)
    if tab.color_at(css(chart), across * cell, down * cell).r > 230 { return true }
  }

  false
}

test "the whales leave their pool for the sea" {
  set_time_limit(2m)
  tab = open_game()
  expect sees_whales(tab, 2.5, 6.2) and not sees_whales(tab, 12.2, 5.3)
  draw(tab, first_notch)
  run_tide(tab)
  expect sees_whales(tab, 12.2, 5.3) and not sees_whales(tab, 2.5, 6.2)
}

test "the whales are seen to surface in the hole on their way" {
  set_time_limit(2m)
  tab = open_game()
  tab.set_frame_rate(10)
  cell = pixels(tab, 1.0)
  draw(tab, first_notch)
  start_tide(tab)

  // The slab has gone after a second and a half, and the pod then has seven cells to swim.
  wait(1500ms)
  frames = List.filled_by(25, _ => {
    wait(100ms)
    tab.color_at(css(chart), 7.5 * cell, 4.5 * cell)
  })

  expect frames[..10].all(is_water) and frames[10..].any(seen => seen.r > 230)
  expect text_of(tab, ".advice") == "The tide is running north…"
}

// Seams are ragged, so this looks a little to each side of one that runs from north to south.
fn has_dark_line(tab: BrowserTab, x: F64, y: F64) -> Bool {
  [-0.09, -0.06, -0.03, 0.0, 0.03, 0.06, 0.09].any(aside => color(tab, x + aside, y).r < 130)
}

test "another level's own land, shoals, sea, holes and old cracks are painted" {
  tab = open_game()
  choose_level(tab, 11)
  (rock, shoal, sea) = (color(tab, 7.5, 5.5), color(tab, 15.5, 6.5), color(tab, 0.5, 2.3))
  expect rock.r > rock.g and rock.g < 160
  expect shoal.g > shoal.r + 50 and shoal.g > 150
  expect is_water(sea) and sea.b > 150
  expect is_water(color(tab, 11.5, 6.5)) and is_snow(color(tab, 8.5, 5.5))
  expect has_dark_line(tab, 3.0, 8.5) and not has_dark_line(tab, 12.0, 8.5)
}

type Bubble = full | empty

// The bubbles float at this height while the calf swims along the first level's top row of ice.
fn bubble_at(tab: BrowserTab, cell: F64, x: F64) -> Bubble? {
  seen = tab.color_at(css(chart), x * cell, 4.045 * cell)
  match (seen.r, seen.g, seen.b) {
    (0x9e, 0xea, 0xff) => :full
    (0x33, 0x51, 0x6b) => :empty
    else => none
  }
}

test "the empty bubbles on the canvas count the ice that the calf has entered" {
  set_time_limit(3m)
  tab = open_game()
  cell = pixels(tab, 1.0)
  draw(tab, first_notch)
  start_tide(tab)
  wait(2s)
  tab.set_frame_rate(20)
  while [3.9, 4.0].all(x => bubble_at(tab, cell, x) is none) { wait(50ms) }
  var edge = 3.3, checked = Set<Int>()
  while checked.size < 8 {
    wait(50ms)
    while bubble_at(tab, cell, edge) is none { edge += 0.04 }

    // The calf is under the middle bubble. Near a seam, this can't tell which cell that's in.
    calf = edge + 0.265
    if (calf - calf.round()).abs() < 0.06 or calf < 4.0 { continue }
    column = calf.floor().to_int_clamped()
    empty = [-0.22, 0.0, 0.22].count(aside => bubble_at(tab, cell, calf + aside) == :empty)
    expect (column, empty) == (column, [1, 2, 3, 0, 1, 2, 3, 0][column - 4])
    checked.add(column)
  }
}
