// The levels, in the order that they're played. `Chart.from_map` and `Level.new` explain the maps.
import ./level { Level }

pub const levels: List<Level> = [
  first_breath,
  turn_of_the_tide,
  landfast,
  the_dovetail,
  pressure_ridges,
  the_newborn,
  old_scars,
  the_long_way_round,
  make_way,
  hook_island,
  broken_sound,
  the_last_lead,
]

const first_breath = Level(
  name: "First Breath",
  story: "Seven cells of ice lie between the pod and the sea, and the calf can only swim under "
    + "three. Drag along the dashed line to cut a slab loose, and then let the tide run.",
  breath: 3,
  budget: 8,
  tides: [:north, :east],
  map: """
    # # # # : : : : : : : # # ~ ~ ~
    # # # # : : : : : : : # # ~ ~ ~
    # # # # # : : : : : # # # ~ ~ ~
    # # # # # : : : : : # # ~ ~ ~ ~
    # # . . o o o 1 o o o ~ ~ ~ ~ ~
    # . . . o o o o o o o ~ ~ ~ ~ ~
    # . B . o o o o o o o ~ ~ ~ ~ ~
    # . . . o o o o o o o o ~ ~ ~ ~
    # # . o o o o o o o o o ~ ~ ~ ~
    # # # # o o o # # o o # # ~ ~ ~
    # # # # # # # # # # # # # # ~ ~
    # # # # # # # # # # # # # # # ~
    """,
)

const turn_of_the_tide = Level(
  name: "Turn of the Tide",
  story: "The tide changes every turn, and a loose slab waits for one that suits it. Ice floats "
    + "over the sandy shoals, but whales can't cross them.",
  breath: 3,
  budget: 17,
  tides: [:north, :south, :north],
  map: """
    # # # : : : : : # # # # # # # ~
    # # # : : : : # # # # # # # ~ ~
    # # # # : : : # # # # # # # ~ ~
    # . . o o o 1 o # # # o o o ~ ~
    # B . o o o 1 o o o o o o o ~ ~
    # . . o o o o o o o o o o o ~ ~
    # # o o o o o o o o o o o o ~ ~
    # # # o o # # 2 o o o 2 # # ~ ~
    # # # # # # # : : : : : # # # ~
    # # # # # # # : : : : : # # # ~
    # # # # # # : : : : : : : # # ~
    # # # # # # : : : : : : : # # #
    """,
)

const landfast = Level(
  name: "Landfast",
  story: "Ice freezes to the shore, so it has to be cut from that too. And even a small rock "
    + "will stop a slab, however far off it is.",
  breath: 3,
  budget: 13,
  tides: [:east, :north, :east],
  map: """
    # # : : : : : : : : : # # # # ~
    # # : : : # : : : : # # # # ~ ~
    # # # o o o 2 # # # # # # # ~ ~
    # . . o o o 2 # # # # o o o ~ ~
    # B . o o o 2 # # # o o o o ~ ~
    # . . o o o 2 o o o o o o ~ ~ ~
    # # o o o o o o o . o o o ~ ~ ~
    # # o o o o o o o o o o o # ~ ~
    # # # o o o o o o o o # # # # ~
    # # # # o o o # # o # # # # # #
    # # # # # # # # # # # # # # # #
    # # # # # # # # # # # # # # # #
    """,
)

const the_dovetail = Level(
  name: "The Dovetail",
  story: "An old crack has already cut this slab loose, but it's wider at the back and can't "
    + "slide out. Old cracks cost you nothing.",
  breath: 2,
  budget: 11,
  tides: [:south, :north, :south],
  map: """
    # # # # # # # # # # # # # # # #
    # # # # # o o o # # # # # # # ~
    # # . . o o o o o o o # # # ~ ~
    # . B . o o o o o o o o o ~ ~ ~
    # . . o o 1 1 1 1 1 1 o o ~ ~ ~
    # # # o o 1 1 1 1 1 1 o o o ~ ~
    # # # # o 1 1 1 1 1 1 o o # # ~
    # # # # o 1 1 1 1 1 1 o # # # #
    # # # o o 1 1 1 1 1 1 o # # # #
    # # # o o 1 1 1 1 1 1 o o # # #
    # # : : : : : : : : : : : : # #
    # : : : : : : : : : : : : : : #
    """,
  old_cracks: [[(7, 10), (7, 6), (5, 6), (5, 4), (11, 4), (11, 6), (9, 6), (9, 10)]],
)

const pressure_ridges = Level(
  name: "Pressure Ridges",
  story: "Where floes have piled up, the ice is too thick to cut through. You can still cut "
    + "along the edge of a ridge, and the whales can dive beneath it.",
  breath: 3,
  budget: 22,
  tides: [:north, :south, :east],
  map: """
    # # # : : : : : : : : : # # # ~
    # # # : : : : : : : : : # # ~ ~
    # # ^ ^ ^ ^ 1 ^ ^ ^ ^ ^ # # ~ ~
    # . o o o ^ 1 o ^ o o ^ ^ o ~ ~
    # B . o o o 1 o o o 3 3 3 3 ~ ~
    # . . o o o o o o o o o o o ~ ~
    # # o o o o o o o o o o o ~ ~ ~
    # # # o ^ o o o o ^ o o o # ~ ~
    # # # ^ ^ ^ ^ ^ o ^ ^ ^ # # # ~
    # # # : : : : : : : : : # # # ~
    # # # : : : # : : : : # # # # #
    # # # # : : # # : : # # # # # #
    """,
)

const the_newborn = Level(
  name: "The Newborn",
  story: "This calf is a day old, and can only pass under one cell of ice. Seals have kept a few"
    + " holes open.",
  breath: 1,
  budget: 21,
  tides: [:north, :east, :south, :west],
  map: """
    # # # # # : : : : : # # # # # #
    # # # # : : : : : : : # # # # #
    # # # # o o o 1 1 o o o # # # #
    # # . . o . o 1 1 o o o o : : :
    # . B . o o o o o . o 2 2 : : :
    # # . o o o o o o o o 2 2 : : :
    # # o o o o o . o o o o o # # #
    : : o o o o o o o o o . o 2 ~ ~
    : : : o o o o o o o o o o o ~ ~
    # # # # o o o o o o o o # ~ ~ ~
    # # # # # : : : : : # # # ~ ~ ~
    # # # # : : : : : : : # # # ~ ~
    """,
)

const old_scars = Level(
  name: "Old Scars",
  story: "Last week's storm left cracks all through the narrows. Some of them are more use than "
    + "others.",
  breath: 3,
  budget: 21,
  tides: [:south, :east, :north],
  map: """
    # # # : : : : : : : # # # # ~ ~
    # # # # # o 3 3 3 o o # o ~ ~ ~
    # # # # # o 3 3 3 o o o 2 2 ~ ~
    # # # # # o o 3 o o o o o o ~ ~
    # # # # # # # o o o o # # o ~ ~
    # # # # o o # o o o # # # o o ~
    # . . # o o o o o o # # # # # #
    # B . o o o o 1 o o # # # # # #
    # . . o o o o 1 o o o # # # # #
    # o o o o 1 1 1 o o o # # # # #
    # o o o o 1 1 1 o o o # # # # #
    # # # : : : : : : : : # # # # #
    """,
  old_cracks: [
    [(5, 11), (5, 9), (4, 9), (4, 7), (5, 7)],
    [(6, 1), (6, 3), (7, 3), (7, 4)],
    [(11, 2), (12, 2), (12, 3), (14, 3)],
  ],
)

const the_long_way_round = Level(
  name: "The Long Way Round",
  story: "A yearling can hold its breath for longer, and it will need to. The sea is on the far "
    + "side of the headland.",
  breath: 4,
  budget: 27,
  tides: [:north, :west, :south],
  map: """
    # # # : : : : : : : # # # # # #
    # # o o 1 o o o o 1 o # # # # #
    : o o o o o # # o 1 o o o # # #
    : o o # o o o # o 1 o o o o . #
    : 2 2 # o o o o o # # o o . B #
    # o o # # o o o o # o o o . . #
    # o o o # # # o o # # # # # # #
    # o o o o # # # o o o o # # # #
    # # o 3 o o # # o o o o o # # #
    # # # 3 o o # # # o o o o # # #
    # # ~ ~ ~ ~ ~ # # : : : : # # #
    # ~ ~ ~ ~ ~ ~ ~ # : : : : : # #
    """,
)

const make_way = Level(
  name: "Make Way",
  story: "A slab needs a clear path all the way off the chart. Sometimes the cheapest path is "
    + "the one that an earlier slab has left.",
  breath: 2,
  budget: 24,
  tides: [:west, :north, :east],
  map: """
    # # # # # # # # # : : : : : : :
    # # # # # # # # # # 2 2 : : : :
    # # . . # o o # # o 2 2 : : : :
    # . B . o o 3 3 3 3 2 2 : : : :
    # . . o o o o o o o 2 2 : : : #
    # o o o o o o o o o 2 2 2 2 o #
    # # o o o o o o o o 2 2 2 2 : :
    # # # # # o o o o o 2 2 : : : :
    # # # # # o o o o o o o : : : #
    # # # # o o o o o o o o # # # #
    # # # ~ ~ ~ ~ ~ ~ ~ ~ # # # # #
    # ~ ~ ~ ~ ~ ~ ~ ~ ~ ~ ~ ~ # # #
    """,
)

const hook_island = Level(
  name: "Hook Island",
  story: "The pod has sheltered inside the hook, facing away from the sea. A large slab can cost"
    + " less than several small ones.",
  breath: 3,
  budget: 34,
  tides: [:west, :south, :north, :east],
  map: """
    # # # # : : : : : : : : : : : #
    # # o o 3 o o o 3 o o o 4 4 4 :
    # o o o o o o o o o o o 4 4 4 :
    : 1 1 o o # o o o o o o 4 4 4 :
    : 1 o o # # # # # # # o 4 4 4 :
    : 1 o o # # . . # # # # 4 4 4 :
    : o o o # . B . o o o # 4 4 4 :
    # o o o # # . . o o o 4 4 4 4 :
    # o o o o o # # # # o o o o o :
    # ~ ~ o o o # # # # # o o o # #
    ~ ~ ~ ~ ~ # # # # # # # : : : #
    ~ ~ ~ ~ ~ ~ # # # # # : : : : #
    """,
)

const broken_sound = Level(
  name: "Broken Sound",
  story: "Ridges, rocks and old cracks lie across the whole sound. Each tide can do part of the "
    + "work.",
  breath: 2,
  budget: 31,
  tides: [:south, :west, :north, :east],
  map: """
    ~ ~ ~ ~ # # # # : : : : : # # #
    ~ ~ ~ o o o # o 3 c 3 3 o # # #
    ~ ~ 2 2 2 ^ o 4 3 c c 3 4 4 4 :
    # o o o ^ ^ ^ o o o c o o 4 4 :
    # # o o o ^ o o o o o o o o o :
    # o o o o ^ o # o o o o o o o :
    # o o # o o o o o o o . o o 4 :
    # o o o ^ ^ o o o o o o o o o :
    # # o o o ^ ^ ^ ^ ^ o o o o o :
    # # o o o o o ^ o o o o o . . #
    # # o o o o o o o # # o . B . #
    # # : : : : : : # # # # # # # #
    """,
  old_cracks: [
    [(12, 1), (12, 3), (13, 3), (13, 4), (15, 4)],
    [(1, 7), (3, 7), (3, 9), (5, 9), (5, 11)],
  ],
)

const the_last_lead = Level(
  name: "The Last Lead",
  story: "Winter is closing in, and the last pod is a long way from open water. Bring them home.",
  breath: 2,
  budget: 58,
  tides: [:north, :west, :south, :east],
  map: """
    # # # : : : # # : : : : : # ~ ~
    # . . o o 1 o o 1 o o o # ~ ~ ~
    # B . o o o o o 1 ^ o o # # o ~
    # # # # o # o o 1 ^ o # o o o ~
    : o o o # # o o 1 o o # o o o #
    : 2 2 2 2 2 o o 1 o o # # o 4 :
    : 2 2 2 2 o o o # # # # 4 4 4 :
    # # o ^ o # # # # # o ^ o o # #
    : o o ^ o # # # o o o ^ ^ ^ # #
    # # o o 3 3 3 3 3 3 o o 3 ^ # #
    # # # o 3 3 3 3 3 3 o o 3 # # #
    # # # : : : : : : : : : : : : #
    """,
  old_cracks: [[(6, 1), (6, 3), (7, 3), (7, 4)], [(8, 9), (10, 9), (10, 11)]],
)

// This isn't one of the levels. It's what a player's new chart starts from.
pub const simple_coast = Level(
  name: "My Chart",
  story: "",
  breath: 3,
  budget: 12,
  tides: [:north, :south],
  map: """
    # # # # : : : : : : : # # # ~ ~
    # # # # : : : : : : : # # ~ ~ ~
    # # # # : : : : : : : # # ~ ~ ~
    # # # # o o o 1 o o o # ~ ~ ~ ~
    # # . . o o o 1 o o o ~ ~ ~ ~ ~
    # . B . o o o o o o o ~ ~ ~ ~ ~
    # . . . o o o o o o o ~ ~ ~ ~ ~
    # # . . o o o o o o o ~ ~ ~ ~ ~
    # # # # o o o o o o o # ~ ~ ~ ~
    # # # # : : : : : : : # # ~ ~ ~
    # # # # : : : : : : : # # ~ ~ ~
    # # # # : : : : : : : # # # ~ ~
    """,
)
