# Open Water for Belugas

This is a puzzle in twelve levels, drawn on a 2D canvas. A pod of belugas is trapped behind sea ice. You draw cracks, the tide carries off the slabs that you've freed, and the pod swims from hole to hole. Get it to the sea before the tides run out, with as little crack as you can. You can also draw charts of your own, and send them to friends.

## Running it

It's written in Stet, whose pages are experimental, and it has only been tried in Chromium.

```sh
stet run --watch     # serves it at http://127.0.0.1:8080
stet prove           # proves the claims
stet test --scripts  # runs the tests, which need Chromium and Python
stet release         # writes the site to site/dist
```

To win level 1, drag along its dashed line, and press "Let the tide run north". This does the same with the keyboard:

```sh
stet eval site/src/app.stet <<'END'
tab = open_tab("/"); tab.focus(css("#chart"))
  for key in ["up", "up", "right", "right", "right", "right", "right"] { tab.press(key) }
    for key in ["shift+down", "shift+right", "shift+up", "t"] { tab.press(key) }
      wait(8s); tab.texts(css(".ending h2"))
END
```

It prints each step, and the last one gives `["Open water!"]`.

## What's proved, and what's only tested

The rules below that are marked **Proved** hold for any level, chart and play. **Every other rule is only tested.**

The proofs cover the calls that return, so it's only tested that no rule panics or runs forever. Apart from the question before a deletion, they stop at site/src/rules. So it's also only tested that a level is read rightly from its map, that each control makes just the change that it should, that every legal move and real win is accepted at its true length, and that the right game or chart is saved, sent, opened, undone or deleted.

The tests compare random games with plain models, and play the page with a mouse, fingers and keys, in two tabs, and with spoiled or full storage. The whales' shapes and the list's pictures were only checked by eye, and nobody has listened to the sounds.

## The rules

### The brief's three

1. **Proved:** A slab leaves only if it's cut loose, and its whole path to the chart's edge is clear of land and of ice that stays.
2. **Proved:** Ice remaining plus ice carried off equals the starting count. Each cell of the starting ice is in exactly one of the two, and ice that has gone stays gone.
3. **Proved:** The pod never attempts a gap longer than its calf's breath, which is the number of ice cells that it can pass under in a row.

### The tide and the pod

- A level has a fixed list of tides, and one budget of crack for them all. Whenever a level is built, it's checked that the tide changes each turn, and that the pod starts in open water.
- Ice is frozen to the shore, and floats over shoals. Slabs that leave on one tide move together, but a loose slab that's stuck blocks those behind it. The pod is never in a slab's way, and nothing moves diagonally.
- **Proved:** All the ice that could leave on a tide does. Only a tide moves the ice, the pod or the turn. A tide changes no crack, and no move changes the level.
- **Proved:** The pod swims a cell at a time from where it is, keeps off land and shoals, and ends in open water. It takes the fewest moves to the opening nearest the sea that it can reach, so if it can reach the sea, it does.
- Nearness to the sea is counted around land and shoals, as if there were no ice. The pod stays put unless it can get nearer.

### Cracks and Undo

- Drag along the seams between cells to crack the ice, or tap one. A tap may slip a little, and a drag cracks nothing far from the pointer's path, even if it leaves the chart. The arrow keys move a cursor, and cut while Shift is held.
- Tap your own crack to mend it for a refund, until ice on either side of it has gone.
- **Proved:** Your cracks never come to more than the budget, whatever was kept, and never go through a ridge. Until the game is over or the budget is spent, any other whole seam in the ice can be cracked. Cracking and mending change just their own seam, and a crack that has let ice go is never paid back.
- **Proved:** Undo takes back just the last move of the level's own game.
- The second half of a double click or double tap on a button or a message changes nothing, even if the chart has come to be beneath it, unless the button is Undo, the tide's or an edit. A quick press elsewhere on the chart counts, and so do two quick taps on the chart itself.

### The forecast, Hint and stars

- The chart shows what the next tide would do. Green slabs will leave, amber ones are loose but blocked at a cross, and a hole in the outlined violet ice would be within the calf's breath.
- **Proved:** The forecast's leaving ice, its route, and whether it says that the pod escapes, are what the tide then does.
- Following Hint wins from wherever one is given, and wins within par from the start. If your cracks already win, it says just to let the tide run.
- Every level can be won at par, and none wins itself. Its par is the best that two random searches found, so it may be possible to beat it.
- A win within par earns three stars, one up to halfway from par to the budget earns two, and any other earns one. So with a budget of par or one more, no win earns two.
- **Proved:** The length that's given for two stars earns two, and one more earns one. It's left out just when no length within the budget earns two. Less crack never earns fewer stars.
- **Proved:** Neither recording a win nor merging two tabs' wins makes a level's best result worse, and a win changes no other level's.

### What's kept

- The browser keeps your stars, your charts, which level or chart is open, and the game on each. Leaving never costs a star or pays back a spent crack.
- A move is kept as soon as it's finished, so a drag that's under way isn't. A tide that's still being shown counts as run, and isn't shown again.
- **Proved:** A game that isn't won comes back from its saved text exactly, with at least its last 100 steps of Undo, and a chart comes back exactly too. Whatever the text is, the game is one that legal moves reach, with each crack between two neighboring cells.
- A won game opens fresh once it has been left or reloaded, and a lost one comes back lost. The list says "In progress" where a game isn't over, and has a crack of yours or a tide run.
- Nothing done to one level or chart changes another, even if they have the same name. A chart or a game that can't be read, or that legal play couldn't reach, is dropped alone, and a dropped game costs no stars.
- Each tab plays its own game. If two are on one level, the game of the one that moved last is kept, whole.
- If the browser refuses to save any stars, game or chart, the page holds them until it's closed or reloaded, and warns for as long as any are unsaved, whatever is open. So if there's no warning, a reload loses no stars. Once there's room, the next move, edit or deletion saves them all.
- Saving late never takes away a star that another tab has earned meanwhile, or replaces a game, a name or a budget that it has saved since. It keeps the better of two wins on one map.
- **Proved:** When an unsaved chart is merged with another tab's, the map, breath and tides that stay have the most stars that either tab had on them. This tab's stay, unless its edit is dropped as Known limits says.

### Your charts

- "New chart", at the end of the list, starts from a simple coast. "Copy" starts from any level or chart, with its map, name and settings, but no win. Charts are played and kept as levels are, but their stars don't count toward the 36.
- Choose a brush, and drag or tap to paint land, shoal, sea, open water, ice or ridge, to place the pod, or to draw or erase old cracks. The keys 1 to 9 choose a brush, the arrows use it while Shift is held, and Space paints one cell.
- **Proved:** An old crack lies only in the ice or along its shore, and never through a ridge. Painting a cell changes no other, and removes only the old cracks that can't lie there any more.
- A chart has a name of 1 to 30 characters, a breath of 1 to 5, a budget of 1 to 99, and one to six tides. A name or a budget outside those limits isn't taken. Characters are Unicode code points, so a flag counts as two.
- Each stroke or changed setting is kept at once, and is one step of Undo until another tab edits the chart, or you leave the editor. You leave by Play, a playable chart's tile, another level or chart, or a reload. The chart's own "Edit" in the list just goes back to it, and so does its tile while it can't be played.
- **Proved:** A chart can't be played without some sea, a pod in open water short of the sea, and a tide that changes each turn. It's given the first of those reasons that applies.
- Any other chart can be played, unless the tides win it with no crack. One that can't be played opens in the editor, which says why, and otherwise a reload opens it in play.
- **Proved:** The page asks, and gets a yes, before it deletes a chart.

### A chart's par and budget

- A chart has a par and a Hint just while its budget can pay for its best known win, whether that's yours or a link's. A win within a lower budget becomes its best.
- **Proved:** An accepted win makes par its length or the old par, whichever is less, and a win of yours earns stars against that par. No win takes a star away, and par can always be reached within the budget.
- **Proved:** A change to the map, the breath or the tides drops the par, the stars and the game. Undoing that, or a new budget, restores the chart exactly, even if another tab has played since.
- **Proved:** A win or a game on any other map or settings, even just another budget, changes nothing.
- A tab that's still playing a chart as it was is outdated, and says so.
- The Budget field leaves the map, the breath and the tides alone. The crack left, and the line for two stars on later wins, follow the new budget.
- **Proved:** If only the budget changes, the chart keeps its stars, its best win and its game, and has that win's par whenever the budget is at least that much. A game that isn't won carries over with its cracks, ice, pod, turn and at least 100 steps of Undo, if none of its steps had more crack than the new budget.
- A game that fits the new budget carries over even if an earlier step didn't. Undo then skips the cracks that you mended, and the tries that you started over from, while you were above it. A game that doesn't fit opens fresh, and comes back if you raise the budget before you make a move.
- If Undo brings back an old win, its card goes by the new line for two stars, but shows no more stars than the chart has.

### Links

- "Copy link" gives this page's address with the chart in it, so there's no server. It has at most 2,000 characters, of which 600 are left for the address. If the browser won't copy, the link is shown for you to select.
- **Proved:** A chart has a link just when it has a par. A link gives back exactly the name, map, settings and best win that were sent, with no stars and no game. Whatever was in a link, a chart that it opens can be won within its par by legal play.
- Opening a link adds its chart to yours, and a reload doesn't open it again. If you already have that chart, with the same name and settings, budget included, yours opens instead, with its game and stars, and the better of the two wins. If you have it twice, that's the one with the lower par, or else the older.
- A link that can't be read, breaks a rule above, or has a false win is refused, and nothing kept changes. One that's cut short, or has one wrong character, never opens a different chart.
- Until you have a star on any level or chart, the advice for a chart's untouched game is "Drag along the lines to cut ice loose, then let the tide run." If you try to cut a ridge, it still says why you can't.

### The picture

- Whenever the browser can draw, the picture shows the whole chart as it is now, and looks the same in the editor as in play. After a reset of the graphics, it comes back by itself, in the list too, and the game and Undo stay as they were.
- Slabs slide straight off the chart, over nothing that stays, before the pod sets out. At 20 frames a second or more, each whale is seen to follow the whole route, within the rules above, and to rest in open water. The empty bubbles count the ice cells that the calf has entered since it had air. After Undo, the whales go straight back to their pool.
- The chart fits the window, with room to scroll by. Neither the hint nor an ending covers it, and no "Copy" in the list covers a picture, a name or stars. An ending's buttons are in view, unless the window is both under 568 pixels wide and under 375 tall.
- At 667 by 375, 844 by 390 and 390 by 800, the chart is at least 340 pixels wide. Play shows the hint, tides, crack left, breath, advice and buttons without scrolling, and the editor shows its brushes, Undo and Play, even with the widest name and six tides.

## Known limits

- With reduced motion, a double click on "Let the tide run" runs two tides.
- Putting a map or a setting back by hand doesn't bring back the par, stars or game that the edit dropped. Only Undo does.
- A win in an outdated tab isn't kept, even if the other tab's Undo then ends the warning.
- Of two tabs' unsaved games on one level, the first to find room is kept.
- An unsaved edit of a chart's map, breath or tides is dropped, with any stars won on it, if another tab has since edited those too, or earned a star on the chart as it was.
- When Chromium is forced to emulate a GPU in software, the list takes minutes to draw, and some of its pictures may lack their water.
- The game can't be played with a screen reader, which gets the figures and the advice, but nothing about the chart or the cursor.

## The code

| In site/src | What it has |
|-|-|
| rules/ | The game and its claims, with no vars or views. drift.stet moves the ice, route.stet moves the pod, game.stet joins the two, and levels.stet has the maps |
| rules/attempt.stet | Moves and Undo. Its parts are journal.stet for the saved text, carry_over.stet for a new budget, and judging.stet for wins |
| rules/design.stet, win.stet, own_chart.stet, link.stet | Your charts, with their wins and links |
| rules/target.stet, progress.stet | Par and stars, including those on a win's card |
| rules/*_proof.stet | The spec functions and lemmas that the proofs need |
| play.stet, editing.stet, travel.stet | The state of the game and of the editor, and going between them |
| saved.stet, shelf.stet | What the browser keeps of the levels, and of your charts |
| unsaved.stet, saving.stet | What the browser has refused to save, and when that's warned of and tried again |
| sharing.stet | Copying a link, and opening one |
| canvas.stet, board.stet, easel.stet | The canvas, and what the game and the editor each do with it |
| presses.stet, pointing.stet, brushes.stet | Whether a press is meant for the chart, and which seams or cells it means |
| art/ | Painting, which scene.stet puts together |
| player.tests, rules/helpers.tests | The helpers that the tests share |
| The rest | The views, the timing of a turn, and the sound |

The scripts in test/ play the built site in Chromium, for what a page test can't bring about: storage that's nearly full, lost graphics, and a drag with the right button.

The page uses Stet's look, icons, dialog, shortcuts, toasts and tooltips. Toasts are just for links, since the advice has to stay for as long as it's true. The editor uses extra/undo, but a game doesn't, since those steps can't be read out to be saved. The page leaves out extra/gestures and extra/zoomable, since a drag here draws and the whole chart is always in view. It leaves out extra/sortable, since choosing each of a few tides is as quick as dragging them into order.
