// What the browser remembers between visits. Levels are known by name, so they can be reordered.
import json { Json }
import ./level { Level }
import ./levels { levels }

pub data Progress {
  shortest: Map<Text, Int> = Map(),  // The least crack that each level has been won with.
  last_played: Text = "",
  // The id of the player's own chart, if one has been opened since that level.
  last_chart: Text = "",
}

pub Progress is Json

pub fn Progress.record_win(edit self, name: Str, used: Int) {
  claim @shortest.get(name) is some(best) and best <= used
  claim every other, before in old @shortest { @shortest.get(other) is some(now) and now <= before }

  // It doesn't give stars that weren't earned, either.
  claim @shortest.get(name) == used or @shortest.get(name) == (old @shortest).get(name)
  claim every other: Text {
    other == name or @shortest.get(other) == (old @shortest).get(other)
  }

  @shortest[name] = min(used, @shortest.get(name) else used)
}

// Takes in another tab's wins. Neither side's best results get worse.
pub fn Progress.add_wins(edit self, other: Progress) {
  claim every name, before in old @shortest { @shortest.get(name) is some(now) and now <= before }
  claim every name, used in other.shortest { @shortest.get(name) is some(now) and now <= used }

  for name, used in other.shortest { @record_win(name, used) }
}

pub fn Progress.stars(self, level: Level) -> Int {
  @shortest.get(level.name).map(used => level.target().stars(used)) else 0
}

pub fn Progress.total_stars(self) -> Int { levels.sum(level => @stars(level)) }

pub fn Progress.last_index(self) -> Int {
  levels.find_where(level => level.name == @last_played) else 0
}

test "a worse win doesn't take stars away" {
  var progress = Progress {}
  for (used, stars) in [(8, 1), (3, 3), (5, 3)] {
    progress.record_win("First Breath", used)
    expect progress.total_stars() == stars
  }
}

expect Progress { last_played: "Landfast" }.last_index() == 2
expect Progress { last_played: "A level that has gone" }.last_index() == 0
expect Set.of(levels.map(level => level.name)).size == levels.size
