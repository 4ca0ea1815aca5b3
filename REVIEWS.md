# Reviews

## 2027-01-09, at d78dddd

I drove the built page in Chromium, with a mouse, a finger and keys. I tried budgets above and below a win and a game, two tabs on one chart, full storage, leaving in the middle of a tide or a drag, double clicks, odd names through a reload and a link, spoiled and huge links, and a list of 100 charts, which opens in 3 seconds. I also played 66 random charts against a separate model of the rules, with mends, Undo, reloads and new budgets. In 1,980 steps, the ice, the crack left, the ending, par and stars always agreed. Neither bug below is in those rules.

"The won copy" is a copy of level 1, won by a drag through (7,4), (7,5), (8,5), (8,4) and the north tide. After "Play again" and a crack from (5,6) to (6,6), it has par 3, three stars and a game.

### Bugs

**1. Choosing the chart that's already in the editor wipes its Undo, so a dropped par, stars and game are lost for good.**

- Input: edit the won copy, choose Land, and tap the pod's cell, (2,6). Open Levels, and go back by pressing that chart's highlighted tile. The same happens after tapping cell (3,6) with Ice, and going back by the chart's "Edit" in the list.
- Right: Undo still takes back the stroke, and brings back the par, stars and game. README.md says that a stroke is a step of Undo "until you leave the editor", and the player is in the same chart's editor throughout. Undo does survive if the list is closed with Escape, and in play, choosing the open level just goes back to it.
- Seen: the editor looks as it did, but Undo is disabled. The kept chart has no win, no stars and no game. There's no warning.

**2. On a short phone, a double tap on Edit paints the map, which drops the par, stars and game.**

- Input: play the won copy on a touch screen of 375 by 553. Scroll to the foot of the page, and tap the Edit pencil twice, 0.2 seconds apart. It also happens with the win's card on show, when Edit can't be reached without scrolling.
- Right: the editor opens on the chart as it was, as it does when the page isn't scrolled. The player never touched the map, and the project's own test says that a double click on Edit "does nothing on the screen that it opens".
- Seen: the sea at (14,10) turns to ice, the par, stars and game go, and the editor says "Win this chart to share it." Undo is enabled, but only helps a player who notices before pressing Play. At 360 by 560 and 320 by 568, the land at (14,11) turns to ice. It didn't happen at 360 by 640, 375 by 667 or 390 by 664.

### For the owner to decide

README.md allows each of these, and I saw each one.

- **Undoing a budget erases a win made since in another tab.** Set a new copy's budget to 6, win it in a second tab, and press Undo in the first. The par and three stars are gone, with no warning and no redo. The ticket's "exactly as they were" asks for that, but the win would be just as good with the old budget.
- **A budget below the game's cracks hides the game, and the next move erases it.** On a new copy, crack from (4,6) to (10,6), set the budget to 5, and play. It opens fresh, and neither the editor nor the game says that a game was set aside. After one crack, raising the budget doesn't bring it back.
- **A budget below the best win leaves no par, Hint or link,** though the ticket carries them over "up or down". The editor explains that, but in play a chart with three stars just says "Win this chart to share it."
- **A slip in the editor is final after Play or a reload.** Putting things back by hand doesn't help either. On the won copy, Breath from 3 to 2 and back to 3, by the arrow keys, leaves the same chart with no par, stars or game.
- **The warning of an outdated tab can go while its win is still not kept.** Set the budget in a second tab, win in the first, and undo the budget. The first tab now shows its win with no warning, but the chart has no par or stars.

## 2027-01-09, at dec2da5

The code is the same as in the review above, so its two bugs still stand. I drove the released page in Chromium, and looked where that review hadn't.

- **The forecast and Hint.** On 165 random charts, a separate model agreed with the canvas at 1,362 points of play: the green, amber and violet ice, the advice, and the pool that the pod rests in. Each chart was won by a careless win, with just that budget, and then again from its link by following the Hint on the canvas. That always won within par.
- **The editor.** After 200 random strokes and keys, each step of Undo was exact, and the picture matched a fresh one. Charts of a single ground, the pod in a corner, an input method, and Ctrl+Z in and out of a field were fine.
- **The browser.** Blocked storage, coming back by the Back button, links with a query, a dialog opened in the middle of a drag, and turning the phone during a tide were fine. So were double clicks on Play, Delete and Cancel at six sizes.

Bugs 1 and 2 need trouble in the browser, and 3 and 4 need an unusual series of steps. None is in the rules.

### Bugs

**1. A level's stars can go unsaved with no warning on show, and a reload loses them.**

- Input: make a new chart, open level 1, and fill the site's local storage. Win by (7,4), (7,5), (8,5), (8,4) and the north tide, and the page warns that the browser won't save. Make room by deleting the chart, press "Play again", and reload.
- Right: the three stars are saved once there's room, or else the warning stays. README.md says that the browser keeps your stars, and that if it "refuses to save, the page says so".
- Seen: at "Play again" the warning goes, and the list says "3 of 36 stars". After the reload it says "0 of 36 stars". If storage is filled to within 10 characters just before the winning tide, there's never a warning at all, and the stars are lost in the same way. With 30 to spare, they're kept.

**2. After the browser resets its graphics, the chart stays blank, and still takes strokes.**

- Input: open level 1 with an accelerated canvas, and have Chromium restart its GPU process, as it does after a driver's crash. I used DevTools' `Browser.crashGpuProcess`, with the flags `--enable-gpu --use-angle=swiftshader --enable-unsafe-swiftshader --ignore-gpu-blocklist --enable-gpu-rasterization`. The canvas gets `contextlost`, and then `contextrestored`.
- Right: the chart is painted again. The browser has given the canvas back, and the game can't be played without it.
- Seen: the chart is empty but for a speck in its top left corner, with no message. It's still so after 30 seconds, a stroke, a tide or Start over. The editor goes blank too, and a click on the unseen cell (2,5) of the won copy drops its par, stars and game. Resizing the window or reloading brings the picture back, but a reload ends the editor's Undo.

**3. A double tap on a refused link's OK paints the map beneath, which drops the par, stars and game.**

- Input: edit the won copy on a touch screen of 390 by 664, and add `#chart=xx` to the address. Scroll down 100 pixels, and tap the message's OK twice, 0.2 seconds apart.
- Right: the message goes, and the chart is as it was. The player never touched the map, and README.md says that a double click on a dialog or a card "cracks nothing beneath it".
- Seen: the land at (12,2) turns to ice, and the par, stars and game go until Undo is pressed. The same loss happened at 375 by 553, 320 by 568 and 768 by 1024, but not at 1280 by 800 or 667 by 375. It's like bug 2 of the review above, by another control.

**4. An editor that was loaded in a background tab can show ice as open water.**

- Input: edit a copy of level 1, and paint Land on the pod's cell, (2,6). Open the page in a background tab, without looking at it. In the first tab, paint (2,6) back to Open water. Now switch to the second.
- Right: both tabs show the same map, with all 43 cells of ice.
- Seen: the second tab shows no ice from column 6 eastward, so the pod seems two cells from open water all the way to the sea. The violet area is drawn over that water.

### For the owner to decide

README.md allows each of these, and I saw each one.

- **A tight budget gives one length for both two stars and three.** The won copy with a budget of 3 or 4 says "Use 3 for three stars, 3 for two". No win can earn two there, and a tight budget is what the ticket is for.
- **With reduced motion, a double click on "Let the tide run" spends two tides.** On level 2, it goes straight to the last one. Undo takes them back.
