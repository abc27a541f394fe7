# Reviews

## 2027-01-08, after collecting was added (b2598f7)

**No bug found.**

### For the owner to decide

These follow the rules as written, but could hurt a player. In the first three, order the glowing gaps at the start, and nothing else until the hour given.

1. **Should base camp wait out a gale, and if so, should the menu say so?** On `?glacier=23&weather=wild` at hour 55, ladder 7–13 says "Lost in 7 h", and its menu says "Base camp takes 2 h to come for it". Have it collected. A gale starts an hour later, and the ladder is lost at hour 62. The forecast shows the gale and the help gives the rule, but that menu mentions neither. The same can happen on 11 of glaciers 1 to 40.
2. **What should the advice say while a line waits for a collection?** On `?glacier=31` at hour 48, have ladder 8–14 collected. The advice still says "Salvage first… The flags say which", though no flag says "salvage". One of the three glowing gaps is refused with "Salvage some first", when all that's needed is to wait two hours. More rarely, the advice points to a flag for a sweep or a mend that "being collected" has replaced.
3. **Should a lay wait for a ladder that's being collected?** On `?glacier=44` at hour 63, order the flagged salvage and the glowing gaps, and then have ladder 10–15 collected. The keeper drops an order for lack of ladders, with a message. With the salvage left as it was, none is dropped for that. This was seen in the rules' code and not on the page, and on just that one of glaciers 1 to 150.
4. **Does a menu that scrolls count as fitting a phone?** On a phone that's on its side (667 × 375), the fullest menu is 365 pixels high, and "Cancel the order" ends some 140 pixels below it. Upright, it all shows, down to 320 × 568.

### What was tried

- 360 whole seasons on new glaciers, half of them wild, with the referee watching every tick. The player followed the scout, had flagged ladders collected where it could, and gave orders and asked for collections at random. No rule was broken, and nothing panicked.
- In Chromium, a whole wild season with collections, in which the ladders always added up to seven, and its time-lapse. Also collecting by keyboard, asking twice, canceling, asking just before a gale, double clicks, keys while a menu or a question is open, and the fullest menu in eight sizes of window.
- Addresses with a glacier that's zero, negative, the largest or smallest number, too large, named twice or not a number.
- Best scores with two tabs playing at once, after "Try it again" and a reload, with storage that's full (the page says so), and with a record that's cut short (it's kept aside).

## 2027-01-08, a second look, away from collecting (e0fb92f)

**One small bug, in the layout.** None was found in the rules.

### The bug

**In a small window that's wider than it's tall, the map is too small to play on.**

- Input: open `?glacier=42` in a window of 412 × 380, which is about half of a phone's split screen.
- Right answer: a map whose dots can be told apart and tapped, as in the smaller 320 × 568, where it's about 300 pixels wide. No rule names these sizes, but the game is played wholly on the map.
- What it did: the map is 60 pixels wide, with all its dots in one heap, and the panel has the rest. It's 8 pixels wide at 360 × 330, and 75 at 427 × 267, which is a 1280 × 800 window zoomed to 300%. A phone on its side (568 × 320) gets 216.

### For the owner to decide

The four questions above are still open. These also follow the rules as written.

1. **Should the scout or the advice help porters who are cut off?** When the route moves, porters can be left on a block that it no longer touches. The panel counts them as "waiting", but no gap glows for them, the advice says "The way is open", and they still count toward the eight that turn newcomers back. For a player who follows the scout in fair weather, porters wait under that advice for eight hours or more on 64 of glaciers 1 to 100, and for 40 hours on glacier 17. On the page, following the scout on `?glacier=39` left a porter cut off on day 2, and one was waiting under "The way is open" from hour 96 to 115.
2. **Should the opening line last until it can be laid?** README.md promises a way at the start, and says that it's only tested that the scout's line opens one. On 20 of the 9,999 glaciers that "New glacier" picks from, ordering the glowing gaps at once, from the bottom up, opens no way. On `?glacier=4706`, the keeper drops one of those orders within a second, with "It wouldn't rest on ice at both ends". The scout then suggests another line, and a player who follows it has no way up until hour 32. On the other 19, a way opens by hour 19.

### What was tried

- The opening of every glacier from 1 to 9999, in fair weather. Each had a suggested line, and none panicked.
- 480 whole seasons on glaciers 1000 to 1479, half of them wild. The player followed the scout, and in two thirds of them also gave orders at random. Nothing panicked, no ladder slipped sooner than was foretold, no order of the scout's was refused, and no order took the keeper over 12 hours outside a gale. No marker left the map, or lay right on a ladder's or a glowing gap's. The one porter who had a way but stayed 45 hours on a block was in a queue.
- In Chromium, a whole wild season by touch on a phone's screen, and a whole fair one with storage forbidden (the page says that it couldn't save). Also seeking and replaying the time-lapse, and "Try it again".
- Back and returning in mid-season, Back while "Abandon this season?" is open, clicking or tabbing out of an open menu, and P as a capital or with Ctrl.
- Nearly square windows, forced colors, and a processor slowed six times, on which the clock kept time. Not a real phone, or any other browser.
