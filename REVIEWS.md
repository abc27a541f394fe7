# Reviews

## 2027-01-08, after collecting was added (b2598f7)

**No bug found.**

### For the owner to decide

These follow the rules as written, but could hurt a player. In the first three, order the glowing gaps at the start, and nothing else until the hour given.

1. **Should base camp wait out a gale, and if so, should the menu say so?** On `?glacier=23&weather=wild` at hour 55, ladder 7–13 says "Lost in 7 h", and its menu says "Base camp takes 2 h to come for it". Have it collected. A gale starts an hour later, and the ladder is lost at hour 62. The forecast shows the gale and the help gives the rule, but that menu mentions neither. The same can happen on 11 of glaciers 1 to 40.
2. **What should the advice say while a line waits for a collection?** On `?glacier=31` at hour 48, have ladder 8–14 collected. The advice still says "Salvage first… The flags say which", though no flag says "salvage". One of the three glowing gaps is refused with "Salvage some first", when all that's needed is to wait two hours. More rarely, the advice points to a flag for a sweep or a mend that "being collected" has replaced.
3. **Should a lay wait for a ladder that's being collected?** On `?glacier=44` at hour 63, order the flagged salvage and the glowing gaps, and then have ladder 10–15 collected. The keeper drops an order for lack of ladders, with a message. With the salvage left as it was, none is dropped for that. This was seen in the rules' code and not on the page, and on just that one of glaciers 1 to 150.
4. **Does a menu that scrolls count as fitting a phone?** On a phone that's on its side (667 × 375), the fullest menu is 365 pixels high, and "Cancel the order" ends some 140 pixels below it. Upright, it all shows, down to 320 × 568.

### What was tried

- 360 whole seasons on new glaciers, half of them wild, with the referee watching every tick. The player followed the scout, had flagged ladders collected where it could, and gave orders and asked for collections at random. No rule was broken, and nothing panicked.
- In Chromium, a whole wild season with collections, in which the ladders always added up to seven, and its time-lapse. Also collecting by keyboard, asking twice, canceling, asking just before a gale, double clicks, keys while a menu or a question is open, and the fullest menu in eight sizes of window.
- Addresses with a glacier that's zero, negative, the largest or smallest number, too large, named twice or not a number.
- Best scores with two tabs playing at once, after "Try it again" and a reload, with storage that's full (the page says so), and with a record that's cut short (it's kept aside).
