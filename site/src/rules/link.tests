import random
import ./grid { SeamNumber, all_cells, seam_count }
import ./helpers { at, notch_win }
import ./levels { levels }

const first = Design.of(levels[0])

fn text_of(dare: Dare) -> Text { wrap(bytes.encode(dare)) }

// The link to a copy of the first level that's won by the notch, remade with a change that the
// editor might not allow.
pub fn remade_link(change: fn(edit Design, edit Win)) -> Text {
  var design = first, win = notch_win
  change(edit design, edit win)
  text_of(Dare { name: "First Breath", design, win })
}

pub fn notch_link() -> Text {
  remade_link((_, _) => {})
}

test "a link has the chart and its best win, but not its stars or its game" {
  var sent = OwnChart("<b>Å & #1 🐋</b>", first), expected = OwnChart("<b>Å & #1 🐋</b>", first)
  expect link_text(sent) is none
  sent.record_win(first, notch_win)
  sent.keep_game(first, "a game")
  expected.learn(notch_win)
  expect chart_in(link_text(sent) else panic("it was won")) == expected
}

test "a link that's cut short anywhere, or has more at its end, is refused" {
  text = notch_link()
  expect chart_in(text) is not none and chart_in(text + "AA") is none
  for size in 0..text.size { expect chart_in(text[..size]) is none }
}

test "a link with one wrong character never opens a different chart" {
  (text, wrong) = (notch_link(), each("A", "B", "Q"))
  sent = chart_in(text)
  for i in 0..text.size {
    if chart_in(text[..i] + wrong + text[i + 1..]) is some(chart) { expect chart == sent }
  }
}

test "a link is refused if its win is false, or its chart can't be played" {
  expect chart_in(remade_link((_, win) => _ = win.cuts[0].pop())) is none
  expect chart_in(remade_link((design, _) => design.budget = 2)) is none

  // The notch wins each of these.
  expect chart_in(remade_link((design, _) => design.tides = [:north, :north])) is none
  expect chart_in(remade_link((design, _) => design.paint(at(7, 6), :water))) is none
  expect chart_in(remade_link((design, _) => design.paint(at(2, 6), :sea))) is none
}

test "a link is refused if its name is empty or too long" {
  written = bytes.encode(Dare { name: "a".repeat(29) + "é", design: first, win: notch_win })
  expect chart_in(wrap(written)) is not none
  expect chart_in(wrap(written.replace("é", "ee"))) is none

  // In these bytes, a text of 1 begins with A, and one of 0 with @.
  short = bytes.encode(Dare { name: "~", design: first, win: notch_win })
  expect chart_in(wrap(short.replace("A~", "B~~"))) is not none
  expect chart_in(wrap(short.replace("A~", "@"))) is none
}

test "no forged link makes a panic, or opens a chart that its win doesn't win" (seed: Int) {
  var rng = random.new(seed), forged = unwrap(notch_link()) else panic("it's a link")
  for _ in 0..=rng.below(3) {
    forged[rng.below(forged.size)] = u8(rng.below(if rng.chance(0.7) { 6 } else { 256 }))
  }

  if chart_in(wrap(forged)) is some(chart) {
    expect chart.design.problem() is none and chart.target() is not none
  }
}

// The map always takes the same room. A legal win has at most 99 cracks and six tides, and a list
// of cracks takes the most room when they have high numbers.
test "the longest link leaves 600 of its 2,000 characters for the page's address" {
  var design = first
  for cell in all_cells() { design.paint(cell, :ice) }
  for number in 0..seam_count { design.set_crack(number, true) }
  design.budget = 99
  design.tides = [:north, :south, :north, :south, :north, :south]
  cuts: List<List<SeamNumber>> = [24, 24, 24, 25, 1, 1].map(size => List.filled(size, 355))
  expect text_of(Dare { name: "🐋".repeat(30), design, win: Win { cuts } }).size <= 1400
}
