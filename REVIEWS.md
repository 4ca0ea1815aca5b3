# Reviews

## 2027-01-09, at d78dddd

I drove the built page in Chromium, with a mouse, a finger and keys. I tried budgets above and below a win and a game, two tabs on one chart, full storage, leaving in the middle of a tide or a drag, double clicks, odd names through a reload and a link, spoiled and huge links, and a list of 100 charts, which opens in 3 seconds. I also played 66 random charts against a separate model of the rules, with mends, Undo, reloads and new budgets. In 1,980 steps, the ice, the crack left, the ending, par and stars always agreed. Neither bug below is in those rules.

"The won copy" is a copy of level 1, won by a drag through (7,4), (7,5), (8,5), (8,4) and the north tide. After "Play again" and a crack from (5,6) to (6,6), it has par 3, three stars and a game.

### Bugs

**1. Choosing the chart that's already in the editor wipes its Undo, so a dropped par, stars and game are lost for good.**

- Input: edit the won copy, choose Land, and tap the pod's cell, (2,6). Open Levels, and go back by pressing that chart's highlighted tile. The same happens after tapping cell (3,6) with Ice, and going back by the chart's "Edit" in the list.
- Right: Undo still takes back the stroke, and brings back the par, stars and game. README.md says that a stroke is a step of Undo "until you leave the editor", and the player is in the same chart's editor throughout. Undo does survive if the list is closed with Escape, and in play, choosing the open level just goes back to it.
- Seen: the editor looks as it did, but Undo is disabled. The kept chart has no win, no stars and no game. There's no warning.

**2. On a short phone, a double tap on Edit paints the map, which drops the par, stars and game.**

- Input: play the won copy on a touch screen of 375 by 553. Scroll to the foot of the page, and tap the Edit pencil twice, 0.2 seconds apart. It also happens with the win's card on show, when Edit can't be reached without scrolling.
- Right: the editor opens on the chart as it was, as it does when the page isn't scrolled. The player never touched the map, and the project's own test says that a double click on Edit "does nothing on the screen that it opens".
- Seen: the sea at (14,10) turns to ice, the par, stars and game go, and the editor says "Win this chart to share it." Undo is enabled, but only helps a player who notices before pressing Play. At 360 by 560 and 320 by 568, the land at (14,11) turns to ice. It didn't happen at 360 by 640, 375 by 667 or 390 by 664.

### For the owner to decide

README.md allows each of these, and I saw each one.

- **Undoing a budget erases a win made since in another tab.** Set a new copy's budget to 6, win it in a second tab, and press Undo in the first. The par and three stars are gone, with no warning and no redo. The ticket's "exactly as they were" asks for that, but the win would be just as good with the old budget.
- **A budget below the game's cracks hides the game, and the next move erases it.** On a new copy, crack from (4,6) to (10,6), set the budget to 5, and play. It opens fresh, and neither the editor nor the game says that a game was set aside. After one crack, raising the budget doesn't bring it back.
- **A budget below the best win leaves no par, Hint or link,** though the ticket carries them over "up or down". The editor explains that, but in play a chart with three stars just says "Win this chart to share it."
- **A slip in the editor is final after Play or a reload.** Putting things back by hand doesn't help either. On the won copy, Breath from 3 to 2 and back to 3, by the arrow keys, leaves the same chart with no par, stars or game.
- **The warning of an outdated tab can go while its win is still not kept.** Set the budget in a second tab, win in the first, and undo the budget. The first tab now shows its win with no warning, but the chart has no par or stars.
