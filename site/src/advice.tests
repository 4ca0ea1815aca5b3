import test_tabs { BrowserTab }
import ./player {
  choose_level, color, draw, is_snow, open_game, open_still, play_copy, run_tide, tap, text_of,
  wait_out_double_press, win,
}
import ./rules/helpers { first_notch, wider_notch }

with test_tabs

test "violet covers the ice where a hole would be in reach, and no more" {
  tab = open_game()
  expect text_of(tab, ".advice")
    == "No ice is cut loose. A hole anywhere in the violet ice is within the calf's breath."
  (near, far) = (color(tab, 7.5, 6.5), color(tab, 8.5, 6.5))
  expect is_snow(far) and near.g < far.g - 40 and near.b > near.r > near.g
}

// Whether a line that's dark even in gray crosses this row, in the quarter of a cell before `x`.
fn has_outline(tab: BrowserTab, x: F64, y: F64) -> Bool {
  List.filled_by(9, i => color(tab, x - 0.03 * F64(i), y)).any(seen => seen.r < 120 and seen.g < 80)
}

test "the violet ice has an outline around it, and not around each cell" {
  set_time_limit(2m)
  tab = open_game()
  expect has_outline(tab, 8.0, 6.5) and not has_outline(tab, 7.0, 6.5)
}

test "a slab that will leave turns green, and the advice says what the pod will do" {
  tab = open_game()
  draw(tab, [(5, 4), (5, 5), (6, 5), (6, 4)])
  expect text_of(tab, ".advice") == "1 slab will drift north. The pod will get nearer to the sea."
  slab = color(tab, 5.2, 4.8)
  expect slab.g > slab.r + 40

  tab.click("Undo")
  draw(tab, [(9, 4), (9, 5), (10, 5), (10, 4)])
  expect text_of(tab, ".advice")
    == "1 slab will drift north. That won't bring the pod nearer to the sea yet."
  draw(tab, first_notch)
  expect text_of(tab, ".advice") == "This tide will open the way to the sea."
}

test "the second level's advice names the violet ice, and then where the pod will get" {
  set_time_limit(2m)
  tab = open_game()
  choose_level(tab, 2)
  expect text_of(tab, ".advice")
    == "No ice is cut loose. A hole anywhere in the violet ice is within the calf's breath."
  draw(tab, [(6, 3), (6, 5), (7, 5), (7, 3)])
  expect text_of(tab, ".advice") == "1 slab will drift north. The pod will get nearer to the sea."
}

test "a slab that's blocked turns amber, with a cross on what's in its way" {
  tab = open_game()
  draw(tab, [(8, 6), (9, 6), (9, 7), (8, 7), (8, 6)])
  expect text_of(tab, ".advice") == "1 loose slab is blocked to the north."
  (slab, cross) = (color(tab, 8.5, 6.6), color(tab, 8.5, 5.5))
  expect slab.r > slab.b + 20 and cross.r > 2 * cross.g

  draw(tab, [(5, 4), (5, 5), (6, 5), (6, 4)])
  expect text_of(tab, ".advice") == "1 slab will drift north, but 1 loose slab is blocked."
}

test "a blocked slab is still amber in the violet ice" {
  tab = open_game()
  draw(tab, [(5, 6), (6, 6), (6, 7), (5, 7), (5, 6)])
  slab = color(tab, 5.5, 6.6)
  expect slab.r > slab.g > slab.b + 20
}

test "the player is told when the crack runs out, until they mend some" {
  tab = open_game()
  draw(tab, [(4, 6), (11, 6), (11, 7), (9, 7), (9, 8), (6, 8)])
  expect text_of(tab, "#crack-left") == "0 of 8"
  expect text_of(tab, ".advice") == "You've no crack left. Tap one of yours to mend it, or undo."
  tap(tab, 5.5, 6.0)
  expect text_of(tab, ".advice").starts_with("No ice is cut loose.")
}

test "the player is warned before a last tide that won't do" {
  tab = open_game()
  run_tide(tab)
  expect text_of(tab, ".advice")
    == "No ice is cut loose. It's the last tide, and the pod can't reach the sea yet."
}

test "the first level shows its hint, and the others wait to be asked" {
  tab = open_game()
  expect text_of(tab, ".hint") == "Cut along the dashed line."
  (dashed, plain) = (color(tab, 7.5, 5.0), color(tab, 9.5, 5.0))
  expect dashed.r > dashed.b + 40 and plain.r < plain.b
  draw(tab, first_notch)
  expect text_of(tab, ".hint") == "Now let the tide run."

  choose_level(tab, 2)
  expect text_of(tab, ".hint") == ""
  tab.click("Hint")
  run_tide(tab)
  expect text_of(tab, ".hint") == "The way we know won't work from here. Undo to see it."
  tab.click("Undo")
  expect text_of(tab, ".hint") == "Cut along the dashed line."
}

test "a player who has found their own way out is told to let the tide run" {
  tab = open_game()
  draw(tab, wider_notch)
  expect text_of(tab, ".advice") == "This tide will open the way to the sea."
  expect text_of(tab, ".hint") == "Now let the tide run."

  // Now there's too little crack left for the level's plan.
  draw(tab, [(5, 7), (7, 7)])
  expect text_of(tab, ".hint") == "Now let the tide run."
}

test "the player is told why a ridge won't crack" {
  tab = open_game()
  choose_level(tab, 5)
  tap(tab, 4.0, 2.5)
  expect text_of(tab, ".advice") == "That ridge is too thick to cut through. Go along its edge."
  expect text_of(tab, "#crack-left") == "22 of 22"
}

test "the reason still shows after a drag has gone on past the ridge" {
  tab = open_game()
  choose_level(tab, 5)
  draw(tab, [(4, 1), (4, 2), (4, 3), (4, 4), (4, 5)])
  expect text_of(tab, ".advice") == "That ridge is too thick to cut through. Go along its edge."
  expect text_of(tab, "#crack-left") == "20 of 22"
}

test "a drag that runs out of crack and then backs up isn't told that there's none" {
  tab = open_game()
  draw(tab, [(4, 6), (11, 6), (11, 7), (10, 7), (11, 7), (11, 6)])
  expect text_of(tab, "#crack-left") == "1 of 8"
  expect text_of(tab, ".advice").starts_with("No ice is cut loose.")
}

// Whether the route's dots show on the ice, in the middle of this row and east of the first notch.
fn has_dots(tab: BrowserTab, y: F64) -> Bool {
  List.filled_by(10, i => 9.3 + 0.03 * F64(i)).any(x => color(tab, x, y).r < 160)
}

test "dots show the way that the pod will swim, once there is one" {
  tab = open_still()
  expect not has_dots(tab, 4.5)
  draw(tab, first_notch)
  expect has_dots(tab, 4.5) and not has_dots(tab, 5.5)
}

test "a chart's untouched game says how to play, until the player has a star" {
  set_time_limit(3m)
  how = "Drag along the lines to cut ice loose, then let the tide run."
  tab = open_still()
  play_copy(tab, level: 5)
  expect text_of(tab, ".advice") == how
  tap(tab, 4.0, 2.5)
  expect text_of(tab, ".advice").starts_with("That ridge is too thick")
  run_tide(tab)
  expect text_of(tab, ".advice").starts_with("No ice is cut loose.")
  tab.click("Undo")
  expect text_of(tab, ".advice") == how
  draw(tab, [(4, 3), (4, 4)])
  expect text_of(tab, ".advice").starts_with("No ice is cut loose.")

  choose_level(tab, 1)
  wait_out_double_press()
  win(tab, first_notch)
  play_copy(tab)
  expect text_of(tab, ".advice").starts_with("No ice is cut loose.")
}
