import test_tabs { BrowserTab, css }
import ./player {
  all_that_is_kept, choose_chart, choose_level, copied_link, delete_chart, draw, edit_copy,
  follow_plan, listed_charts, no_win, open_still, play_again, play_copy, standing, stars_in,
  text_of, wait_out_double_press, win,
}
import ./rules/design { Design }
import ./rules/game { Game }
import ./rules/helpers { deep_notch, first_notch, length_by_hints, wide_notch, wide_win }
import ./rules/levels { levels }
import ./rules/link { notch_link, remade_link }

with test_tabs

const refusal = "This link doesn't hold a chart that can be won."
const par_3 = "Use 3 for three stars, 5 for two"
const par_4 = "Use 4 for three stars, 6 for two"

test "a friend gets the chart and its par, and a better link lowers par but costs them nothing" {
  set_time_limit(5m)
  mine = open_still()
  play_copy(mine)
  expect mine.is_disabled("Copy link")
  win(mine, wide_notch)
  link_a = copied_link(mine, place: ".ending")
  play_again(mine)
  win(mine, first_notch)
  play_again(mine)
  link_b = copied_link(mine)
  mine.close()

  friend = open_still(address: link_a, browser: "friend")
  expect standing(friend) == "8 of 8|{par_4}" and listed_charts(friend) == ["First Breath"]
  expect friend.attribute("Hint", "aria-pressed") == "false" and text_of(friend, ".hint") == ""
  win(friend, deep_notch)
  expect stars_in(friend, ".ending") == 2 and copied_link(friend) == link_a
  play_again(friend)
  draw(friend, [(5, 6), (6, 6)])
  for link in [link_b, link_a] {
    friend.visit(link)
    expect standing(friend) == "7 of 8|{par_3}" and friend.address() == "/"
    expect listed_charts(friend) == ["First Breath|In progress**"]
  }

  delete_chart(friend, 1)
  friend.reload()
  expect listed_charts(friend) == [] and text_of(friend, ".eyebrow") == "Level 1 of 12"
}

test "a better link takes no star from the card of a win that's still on show" {
  set_time_limit(3m)
  link_a = remade_link((_, sent) => sent = wide_win)
  tab = open_still(address: "/#chart={link_a}")
  win(tab, deep_notch)
  _ = open_still(address: "/#chart={notch_link()}")
  expect text_of(tab, "#par") == par_3 and stars_in(tab, ".ending") == 2

  // The same cut is worth less now.
  play_again(tab)
  win(tab, deep_notch)
  expect stars_in(tab, ".ending") == 1 and listed_charts(tab) == ["First Breath**"]
}

test "a copy of the last level arrives whole, with its name as it was typed" {
  set_time_limit(5m)
  name = "<b>Å & #1 🐋</b>"
  mine = open_still()
  edit_copy(mine, level: 12)
  mine.type("Name", name)
  mine.click("Play")
  follow_plan(mine, levels[11])
  link = copied_link(mine)
  mine.close()

  friend = open_still(address: link, browser: "friend")
  expect text_of(friend, ".story h2") == name and listed_charts(friend) == [name]
  expect standing(friend) == "58 of 58|Use 44 for three stars, 51 for two"
  expect text_of(friend, ".tides li, #breath, #ice")
    == "north|west|south|east|2 cells|100 here, 0 carried off"
  key = friend.stored_keys(:local).first_where(key => key.starts_with("chart/"))
    else panic("it's kept")
  got = OwnChart.from_text(friend.stored(:local, key) else "") else panic("it can be read")
  expect got.design.chart() == levels[11].chart and got.design == Design.of(levels[11])

  friend.click("Hint")
  expect text_of(friend, ".hint") == "Cut along the dashed line."
  target = got.target() else panic("it has a win")
  expect length_by_hints(Game(got.design.level()), target.plan) == 44
}

test "a bad link is refused, and the page opens as usual with nothing changed" {
  set_time_limit(4m)
  tab = open_still()
  choose_level(tab, 2)
  wait_out_double_press()
  draw(tab, [(6, 3), (6, 4)])
  kept = all_that_is_kept(tab)
  whole = notch_link()
  bad_texts: List<Text> = [
    whole[..whole.size / 2],
    remade_link((_, win) => _ = win.cuts[0].pop()),
    remade_link((design, _) => design.budget = 2),
    remade_link((design, _) => design.tides = [:north, :north]),
    "",
    "%E0%A4%",
  ]
  for text in bad_texts {
    other = open_still(address: "/#chart={text}")
    expect other.is_visible(refusal) and all_that_is_kept(other) == kept
    expect text_of(other, ".eyebrow, #crack-left") == "Level 2 of 12|16 of 17"
    other.close()
  }

  // The message doesn't outlast a reload, or a good link.
  tab.visit("/#chart=x")
  expect tab.is_visible(refusal)
  tab.reload()
  expect not tab.is_visible(refusal) and listed_charts(tab) == []
  set_fragment(tab, "x")
  expect tab.is_visible(refusal)
  set_fragment(tab, whole)
  expect not tab.is_visible(refusal) and standing(tab) == "8 of 8|{par_3}"
}

fn set_fragment(tab: BrowserTab, text: Str) { tab.visit("/#chart={text}") }

test "a link joins my chart only if the name and the settings are the same" {
  set_time_limit(4m)
  tab = open_still()
  edit_copy(tab)
  tab.type("Name", "Narrows")
  edit_copy(tab)
  tab.type("Budget", "9")
  tab.click("Levels")
  set_fragment(tab, notch_link())
  expect standing(tab) == "8 of 8|{par_3}" and tab.count(css("dialog")) == 0
  expect listed_charts(tab) == ["Narrows", "First Breath", "First Breath"]
  for number in 1..=2 {
    choose_chart(tab, number)
    expect text_of(tab, "#par") == no_win
  }
}

test "of two charts that are the same, a link opens the one that has been won" {
  set_time_limit(3m)
  tab = open_still()
  for _ in 0..2 { play_copy(tab) }
  win(tab, first_notch)
  choose_chart(tab, 1)
  set_fragment(tab, notch_link())
  tab.click("Levels")
  expect stars_in(tab, ".atlas [aria-current=true]") == 3
}

pub data RefusingCopier {}

pub RefusingCopier is Copier {
  fn write(self, _text: Str) -> Copier.write { :refused }
}

test "if the browser won't copy, the link is shown" with Copier = RefusingCopier {} {
  set_time_limit(2m)
  tab = open_still(address: "/#chart={notch_link()}")
  tab.click("Copy link")
  expect tab.value(css("textarea")).ends_with("/#chart={notch_link()}")
  expect tab.is_focused(css("textarea")) and not tab.is_visible("Link copied.")
  tab.press("escape")
  expect tab.count(css("dialog")) == 0
}
