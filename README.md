# Open Water for Belugas

A puzzle in twelve levels, drawn on a 2D canvas. A pod of belugas is trapped behind sea ice. You draw a limited length of cracks, the tide carries off the slabs that you've freed, and the pod swims from hole to hole toward the sea. You can also draw charts of your own, and send them to friends.

It's written in Stet, whose pages are experimental. It has only been tried in Chromium.

    stet run --watch    # serves it at http://127.0.0.1:8080
    stet test           # the page tests need Chromium
    stet test --scripts # also runs test/, which needs Python
    stet prove
    stet release        # writes the site to site/dist

## How to play

- Drag along the lines between cells to crack the ice, or tap one. Tap your own crack to mend it. With the keyboard, the arrows move a cursor on the chart, and cut while Shift is held.
- The chart shows what the next tide would do. Green slabs will leave, amber ones are loose but blocked, and a hole in the outlined violet ice would be within the calf's breath.
- Let the tide run. Get the pod to the sea before the tides run out, with as little crack as you can.

Undo goes back through your moves on the level, and Hint shows a way through. The browser keeps your stars, your charts, which level or chart is open, and the game on each.

If you double click or double tap a button or a message, the second press never paints, cracks or mends a chart that has come to be beneath it. A quick press elsewhere on the chart counts, and so do two quick taps on the chart itself.

Whenever the browser can draw, the picture shows the whole chart as it is now. If the browser resets its graphics, the picture comes back by itself, in play, in the editor and in the list, and the game and Undo stay as they were.

## Kept games

- Each level keeps its own game through reloads and visits to other levels, with at least its last 100 steps of Undo. Leaving never costs a star or pays back a spent crack.
- A move is kept as soon as it's finished, so a drag that's under way isn't. A tide that's still being shown counts as run, and isn't shown again.
- A won level opens fresh once it has been left or reloaded. A lost one comes back lost.
- The list of levels says "In progress" where a game isn't over, and has a crack of yours or a tide run.
- A kept game that can't be read, or that legal play couldn't reach, is dropped. That costs no stars and no other level's game.
- Each tab plays its own game. If two are on one level, the game of the one that moved last is kept, whole.
- If the browser refuses to save any stars, game or chart, the page keeps them until it's closed or reloaded, and warns for as long as any are unsaved, whatever is open. So if there's no warning, a reload loses no stars. Once there's room, the next move, edit or deletion saves them all.
- Saving late never takes away a star that another tab has earned meanwhile, or replaces a game, a name or a budget that it has saved since.

## Your charts

The list of levels ends with your own charts. "New chart" starts from a simple coast, and "Copy", under each picture, from any level or chart, with its name and settings but no win. Charts are played and kept as levels are, but their stars don't count toward the 36. Nothing done to one changes another, or a level, even if they have the same name. A kept chart that can't be read is dropped alone.

**The editor**

- Choose a brush, and drag or tap to paint land, shoal, sea, open water, ice or ridge, to place the pod, or to draw or erase old cracks. With the keyboard, 1 to 9 choose a brush, the arrows move a cursor and use the brush while Shift is held, and Space paints one cell.
- An old crack can lie only where a player could crack. Painting that ends this removes it.
- A chart has a name of 1 to 30 characters, a breath of 1 to 5, a budget of 1 to 99, and one to six tides. A name or a budget outside those limits isn't taken. Characters are Unicode code points, so a flag counts as two.
- Each stroke or changed setting is kept at once, and is one step of Undo until you leave the editor, or another tab edits the chart. You leave by Play, a playable chart's tile, another level or chart, or a reload. The chart's own "Edit" in the list just goes back to it, with every step, and so does its tile while it can't be played.
- A chart can be played once it has some sea, the pod starts in open water short of the sea, the tide changes each turn, and the tides don't win it with no crack. Until then, the editor says which of those is the first to mend, and the chart opens in the editor. Otherwise a reload opens it in play.

**Par**

- A chart has no par, Hint or link until a win is known. Par is the least crack of any known win, yours or a link's, and following Hint from the start wins within it.
- A win earns stars against the par once that win is counted. A lower par never takes away stars that you've earned.
- An edit of the map, the breath or the tides drops the chart's par, stars and kept game, and undoing the edit brings them back. A tab that's still playing the chart as it was, even with just the old budget, says so, and can't give the edited one a win or a game.

**Changing the budget**

- A new budget, higher or lower, carries over the par, Hint, link and stars, and the kept game with its cracks, tides and Undo. The crack left, and the line for two stars on later wins, follow the new budget. With a budget of par or one more, no win earns two stars, so only the length for three is given. Stars that you've earned neither rise nor fall. If Undo brings back an old win, its card goes by the new line, but shows no more stars than the chart has.
- It never changes the map, the breath or the tides. Undoing it puts back the budget, par, stars and game exactly as they were, even if another tab has played since.
- A par can always be reached, so while the budget is below the best win, the chart has no par, Hint or link. It keeps that win and its stars, and the rest come back once the budget is high enough, or you win within it.
- Your cracks never come to more than the budget, so a kept game with more than that opens fresh. It comes back if you raise the budget before you make a move.
- For the same reason, Undo in a game that carries over skips what the new budget can't pay for: cracks that you mended, and tries that you started over from, while you were above it.

**Links**

- "Copy link" gives this page's address with the chart and its best win, in at most 2,000 characters. There's no server. If the browser won't copy, the link is shown for you to select.
- Opening a link adds the chart to yours, and opens it fresh, with its par and no stars. If you already have that chart, with the same name and settings, budget included, yours opens instead, with its game and stars, and the better of the two wins. If you have it twice, that's the one with the lower par, or else the older. A reload doesn't open the link again.
- A link that can't be read, breaks a rule above, or has a win that legal play doesn't bear out, is refused, and nothing kept changes.
- A friend may never have played. So until you have a star on any level or chart, the advice for a chart's untouched game is "Drag along the lines to cut ice loose, then let the tide run." If you try to cut a ridge, it still says why you can't.

## The rules

These are proved, for any level and any play:

- **A slab leaves only if it's cut loose, and its whole path to the chart's edge is clear** of land and of ice that stays. All the ice that could leave on a tide does.
- **Ice remaining plus ice carried off equals the starting count.** Each cell of the starting ice is in exactly one of the two, and ice that has gone stays gone.
- **The pod never attempts a gap longer than its calf's breath.** Each route goes a cell at a time from where the pod is, keeps off land and shoals, and ends in open water.
- The pod goes to the opening nearest the sea that it can reach, in the fewest moves. If it can reach the sea, it does.
- Only a tide moves the ice, the pod or the turn. Cracking and mending change just their own seam, a tide changes no crack, and none of them changes the level.
- Your cracks never come to more than the level's budget, and never go through a ridge. Until the game is over or the budget is spent, any other whole seam in the ice can be cracked. A crack that has let ice go is never paid back.
- The forecast's leaving ice and route, and whether it says that the pod escapes, are what the tide then does.
- Recording a win never makes a level's best result worse, and changes no other level's. Less crack never earns fewer stars. Merging two tabs' wins makes none of their best results worse.
- The length that's given for two stars earns two, and one more earns one. It's left out just when no length within the budget earns two.
- A game that isn't won, once written as text and resumed, is exactly the same game, with at least its last 100 moves. Undo takes back just the last move.
- Whatever text is resumed, the game is one that legal moves reach from the level's start, and each of your cracks is between two neighboring cells.

These are proved, for any chart of your own:

- **Any chart that a link opens can be won within its par,** by legal play, whatever was in the link. A link brings no stars and no game. A kept chart's par can always be reached too, within its budget.
- **A link gives back exactly the name, map, settings and best win that were sent.** A chart has a link just when it has a par.
- An old crack lies only in the ice or along its shore, and never through a ridge. Painting a cell changes no other cell, and removes only the old cracks that can't lie there any more.
- A chart with no sea, a misplaced pod or a repeated tide can't be played, and is given the first of those reasons. That any other chart can be played, unless the tides win it with no crack, is only tested.
- Once a win is accepted, par is its length or the old par, whichever is less. A win of yours earns stars against that par, and no win takes a star away. That every real win is accepted, at the length that it used, is only tested.
- A change to the map, the breath or the tides drops the par, the stars and the game. A win or a game on any other map or settings, even just another budget, changes nothing.
- **If only the budget changes, the chart keeps its stars, its best win and its kept game.** It has that win's par whenever the budget is at least that much.
- **Taking back a change to the map, breath, tides or budget restores the chart exactly,** with its par, stars and game.
- A game that isn't won carries over to a new budget, if none of its steps of Undo had more crack than that budget. It has the same cracks, ice, pod and turn, and at least its last 100 moves. Whatever was kept, a chart's game never has more crack than its budget.
- A chart comes back from its saved text exactly as it was.
- When an unsaved chart is merged with what another tab has saved since, a map that the other tab drew, or a star that it earned, stays. Otherwise this tab's map stays. Either way, that map has the most stars that either tab had on it.

It's also proved that the page asks, and gets a yes, before it deletes a chart. Otherwise the proofs stop at the files in site/src/rules, and cover the calls that return. So in all of the rules above, these parts are only tested:

- That no rule panics or runs forever.
- That each control makes just the change that it should. So **that the Budget field leaves the map, the breath and the tides alone is only tested.**
- That the editor's Undo remembers each change, and takes back the right one. That it lasts for just as long as the chart stays in the editor is tried with each kind of button in the list.
- That each game and chart is put in the browser or in a link, and that the right one is opened or deleted.
- **That no star is unsaved without a warning,** and that a late save is made, and merged with another tab's. That's tried on random sessions in two tabs, and in a browser whose storage is really full. Which game, name, budget and best win a late save keeps is tried on examples.

That the tide changes direction each turn, and that the pod starts in open water, are checked at run time whenever a level is built.

These are only tested too:

- Reading a level from its map. Every level can be won at par, and none wins itself. Par is the best that two separate random searches found, so it may be possible to beat it.
- **Nothing done to one chart changes another, or a level.** Each has a key of its own in the browser. That's tried with equal names, two tabs, a new budget, deletion, and spoiled or full storage.
- Following Hint on a chart wins within par. That's tried on careless wins of every level's copy, with a budget of 99 and with just their own length, and of jumbled charts.
- A game that fits a new budget carries over even if an earlier step didn't, with each step of Undo since then. That's tried on random games on every level's copy.
- A link's length. The longest chart's text is under 1,400 characters, which leaves 600 for the page's address. A link that's cut short, or has one wrong character, never opens a different chart.
- The editor: which cells and seams a stroke means, what makes one step of Undo, that a copy has its level's map, and that it looks as it does in play. With the widest name and six tides, the chart, the brushes, Undo and Play fit the three phone sizes below, and so does play.
- The rest of the forecast: the amber slabs, their crosses and the violet ice. They're checked on every turn of random games, or for the violet ice the last. The number of slabs is checked on a few examples.
- Following the hints wins, from wherever one is given. If your cracks already win, the hint is just to let the tide run.
- That a crack can be mended while its ice is still there, that the line between one star and two is halfway from par to the budget, and saving.
- Which seams a drag or a tap means. A tap may slip a little, and a drag cracks nothing far from the pointer's path, even if it leaves the chart.
- That the second half of a double press changes nothing, unless the button is Undo, the tide's or an edit. That's tried on a message and the buttons in view, in play, on a win's card and in the editor, on two scrolled pages, and on examples in the dialogs.
- That every legal move is accepted and kept. Sessions at the page, with Undo, Start over, reloads and visits to other levels, are compared with a plain list of games for each level. Two tabs, spoiled or full storage, stars through a reload and "In progress" are tried on examples. After each event of any page test, the turn on show is checked against the game.
- The animation. On random games and every level's plan, the middle of each whale passes through the whole route in order, keeps off land and shoals, is never under more ice in a row than the calf's breath, and rests in open water. In each frame, the empty bubbles number the ice cells that the calf has entered since it had air. That's all tried at 20 frames a second or more, and the bubbles on level 1 down to 4. On random games, slabs slide straight off the chart, over nothing that stays, before the pod sets out.
- What the page shows. Page tests draw with a mouse, fingers and keys, and read back the figures and the advice, and sample the canvas. At three sizes, no "Copy" in the list covers a picture, a name or stars. The chart fits the window, with room to scroll by, at 24 sizes.
- That the picture is whole after a reset of the graphics, or after a tab has been hidden. A script restarts Chromium's GPU process, and wipes each of the chart's canvases in turn.
- The layout. At 35 sizes, neither the hint nor an ending covers the chart, and an ending's buttons are in view, unless the window is both under 568 pixels wide and under 375 tall. At 667 by 375, 844 by 390 and 390 by 800, every level shows the chart, at least 340 pixels wide, with the hint, the tides, the crack left, the breath, the advice and the buttons, without scrolling.

The whales' shapes and the thumbnails were only checked by eye. After Undo, the whales go straight back to their pool, by no route. The sounds run in the tests, but nobody has listened to them.

## Where the brief was silent

- Ice is frozen to the shore, and has to be cut from it.
- Slabs that leave on the same tide move together, so they don't block each other. A loose slab that's stuck blocks those behind it.
- A breath is the number of ice cells that the calf can pass under in a row. Nothing moves diagonally.
- Nearness to the sea is counted around land and shoals, as if there were no ice. The pod stays put unless it can get nearer, and is never in a slab's way.
- Ice floats over shoals, but whales can't cross them, so the way that a slab leaves isn't always a way out for the pod.
- A level has a fixed list of tides and one budget for them all. A crack can be mended for a refund until ice on either side of it has gone.

## Known limits

- With reduced motion, a double click on "Let the tide run" runs two tides.
- Putting a map or a setting back by hand doesn't bring back the par, stars or game that the edit dropped. Only Undo does.
- A win in an outdated tab isn't kept, even if the other tab's Undo then ends the warning.
- Of two tabs' unsaved games on one level, the first to find room is kept.
- An unsaved edit of a chart's map, breath or tides is dropped, with any stars won on it, if another tab has since edited those too, or earned a star on the chart as it was.
- When Chromium is forced to emulate a GPU in software, the list takes minutes to draw, and some of its pictures may lack their water.
- The game can't be played with a screen reader, which gets the figures and the advice, but nothing about the chart or the cursor.

## The code

| In site/src | What it has |
|-|-|
| rules/ | The game, with no vars or views. drift.stet, route.stet, game.stet, forecast.stet and attempt.stet have the main claims, design.stet, win.stet, own_chart.stet and link.stet have those on your own charts, route_proof.stet and budget_proof.stet have what the proofs of the route and of a new budget need, and levels.stet has the maps |
| play.stet, editing.stet, travel.stet | The state of the game and of the editor, and going between them |
| saved.stet, shelf.stet | What the browser keeps of the levels, and of your charts, and what it has yet to save |
| sharing.stet | Copying a link, and opening one |
| presses.stet, pointing.stet, brushes.stet | Whether a press of the pointer is meant for the chart, and which seams or cells it means |
| art/ | Painting, which scene.stet puts together |
| The rest | The views, the timing of a turn, and the sound |

The scripts in test/ play the built site in Chromium, for what a page test can't bring about: storage that's nearly full, and lost graphics.

The page uses Stet's look, icons, dialog, shortcuts, toasts and tooltips. The editor uses extra/undo, but a game doesn't, since those steps can't be read out to be saved. It leaves out extra/gestures and extra/zoomable, which pan and zoom, since a drag here draws and the whole chart is always in view. It leaves out extra/sortable, since choosing each of a few tides is as quick as dragging them into order. Toasts are just for links, since the line of advice has to stay for as long as it's true.
