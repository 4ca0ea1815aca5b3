// The text in a link: a chart and its best win, with none of the sender's stars or game.
import bytes { Bytes }
import codec
import crc
import ./design { Design }
import ./own_chart { Name, OwnChart }
import ./win { Win, is_winnable }

data Dare { name: Name, design: Design, win: Win }
Dare is Bytes

// Without the checksum, a link with one wrong character might open a slightly different chart.
data Parcel { contents: List<u8>, checksum: u32 }
Parcel is Bytes

fn wrap(contents: [u8]) -> Text {
  claim unwrap(result) == contents

  codec.base64_url(bytes.encode(Parcel { contents, checksum: crc.crc32(0, contents) }))
}

fn unwrap(text: Str) -> List<u8>? {
  parcel = try bytes.try_decode<Parcel>(try codec.from_base64(text))
  if crc.crc32(0, parcel.contents) == parcel.checksum { parcel.contents } else { none }
}

// There's none until a win is known.
pub fn link_text(chart: OwnChart) -> Text? {
  claim (result is none) == (chart.par() is none)

  // The friend gets exactly the chart that was sent.
  claim if result is some(text) {
    chart_in(text) is some(got)
      and got.name == chart.name
      and got.design == chart.design
      and got.affordable_win() == chart.affordable_win()
  }

  best = try chart.affordable_win()
  wrap(bytes.encode(Dare { name: chart.name, design: chart.design, win: best.win }))
}

// The text may be anything at all.
pub fn chart_in(text: Str) -> OwnChart? {
  claim if result is some(chart) {
    chart.affordable_win() is some(best)
      and is_winnable(chart.design, best.length)
      and chart.stars == 0
      and chart.game == ""
  }

  dare = try bytes.try_decode<Dare>(try unwrap(text))
  var chart = OwnChart(dare.name, dare.design)
  chart.learn(dare.win)
  if chart.par() is none { none } else { chart }
}
