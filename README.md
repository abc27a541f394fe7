# Keeper of the Icefall

This is a game in a web page, drawn in HTML and SVG. You have seven ladders and ten days (about five minutes) to keep porters crossing a glacier whose blocks never stop sliding and turning. The season ends with the loads that they delivered, and a time-lapse of your shifting trail.

To start it, run `stet run --watch`, which needs Node 22.15 or later, and open the address that it prints. The game is written in Stet, whose pages are experimental, and it has only been tried in Chromium.

## What you see

- The ice comes out from under the *shelf*, the snow at the top of the map, and creeps down into the *moraine*, the rubble at the bottom. The high camp is on the shelf. Base camp and the *store* of spare ladders are on the moraine.
- *Porters* carry light, medium or heavy *packs*, of one, two or three loads, from base camp to the high camp. Where a block meets the moraine or the shelf, they walk over a *ramp*. Anywhere else they need a ladder.
- A *gap* is the crevasse between two blocks, and a dot shows where a ladder could cross it. The *keeper* carries out your orders in turn.
- A ladder's *span* is the part with no ice under it. That *sags* under a porter, and its *slack* is the sag that past crossings have left in it. A ladder that has slipped off the ice is *loose*, and will soon be lost.
- The keeper can *lay* a ladder, *reseat* it (center it again and take up its slack), *lash* a second to it, *salvage* it (take it up) or *sweep* off its snow. Reseating and lashing are both called *mending*.
- A *scout* suggests a *line* from base camp to the high camp, and makes the dots on it glow. You can often do better.
- A *flag* beside a ladder counts down to trouble, and says what the scout would do. The *advice*, in the panel, says what matters most now.

P pauses, F speeds the clock up, and ? opens the help. Tab and Enter work on the gaps, and on a touch screen, a tap opens a gap's menu. The clock stops while a menu is open.

## A first season

Add `?glacier=42` to the address. That always gives the same ice, in fair weather.

1. Click the lowest of the five glowing dots, which starts the clock. Press P, click the other four from the bottom up, and press P again.
2. Watch the keeper lay five ladders. Halfway through day 1, the advice says "The way is open", and the porters set off.
3. Early on day 2, it says "The top block is breaking away". Click the one glowing dot, near the top, to give the porters another way onto the shelf.
4. Late on day 2, the lowest ladder's flag says "loose in 11 h". Click that ladder. Its menu says that it sinks into the rubble, so choose "Have it collected". Base camp soon has it back in the store.
5. Go on like that. The whole route creeps downhill, so take ladders from the bottom, use them where dots glow, and mend those whose flags say to.

If you stop after step 2, the season ends with 36 loads. The best verdict takes 240.

Then try wild weather, which has snowfalls and gales. Sweep off the snow, and mend slack ladders before a gale, since the scout won't tell you to.

## The rules

### What must always hold

1. Every ladder is placed, carried, stored or lost, and the total never changes.
2. An occupied ladder can't be lifted, and no ladder is laid or lifted in a gale.
3. Porters take the shortest route whose ladders rest on ice at both ends and can bear them, or else they wait.
4. A porter steps onto a ladder only if it would hold them all the way over, in the weather to come. So nobody ever falls, or is on a ladder that sags past its limit.
5. Longer spans sag more under each load.
6. Base camp takes only a ladder that you asked for, and never sooner than two hours after you asked.
7. The advice never says "The way is open" while a porter is cut off from it, and never sends you to a flag that isn't there.
8. On every glacier, ordering the glowing gaps before the clock moves, in the order that Tab visits them, leaves a way open once the last is laid, with no order dropped.

### The ice

- Where a number's own ice would break rule 8, other ice stands in, the same in both weathers. Later in a season, the ice may leave no way for hours, and the season goes on.
- Each pair of neighboring blocks has one place to cross, even if one of them is under the shelf or the moraine, so long as the middle of the crevasse shows.
- A block has a ramp if it meets the moraine or the shelf along a meter or more. The ramp is at the middle of where they meet.

### Ladders

- A ladder is 4 m long, and a lashed pair 7 m. Either takes one porter at a time. Two ladders may lie across each other, and both hold.
- Sag grows with the square of the span, and with the weight of the porter and any snow. The limit is 30 cm, or 15 cm for a single ladder in a gale.
- Each crossing leaves a fortieth of the porter's own sag behind as slack, until the ladder is reseated. That's rounded down to a millimeter, so spans up to about 1.6 m never slacken.
- Only a block holds up a ladder's end, and the moraine over it doesn't. A ladder that slips off the ice, or lies wholly in the rubble, is loose, and is lost 16 hours later in any weather. It holds nobody until it's mended, even if its crevasse closes.

### Porters

- "Shortest" is by distance, with each leg rounded to a centimeter, and ignores queues. Porters choose again as they reach new ground, whenever a ladder is moved, stretched or swept, and every quarter of a game hour.
- A porter whose block carries them half a meter into the moraine steps off there.
- A porter is *cut off* when waiting on a block with no way up, though their pack has one from base camp.
- A porter turns back if eight with the same pack are already waiting, cut off or on their way.

### The keeper

- The keeper carries three ladders, needs none to get about, and waits for a porter to step off before lifting one. An idle keeper is drawn aside from waiting porters, which changes nothing in the game.
- A gap has one order at most, whether it's for the keeper or for base camp. A new one replaces the old, and "Cancel the order" cancels either kind.
- The order whose turn it is gets dropped as soon as it can't be done, even in a gale, and a message says why. So does an order to lay a ladder that would bear nobody, and the keeper keeps the ladders. Mending is carried out even if nobody could then cross, since it can save a ladder.

### Weather

- A fair season has no storms. A wild one has three snowfalls and three gales. Each starts on the hour and lasts 12 hours, between hours 30 and 240, with at least six clear hours before the next. Their order and times come from the glacier's number alone.
- The forecast shows each storm from 24 hours ahead. Like the flags, it counts whole hours that are still to pass.
- As each hour of snowfall ends, 15 kg settles on every placed ladder, loose or not, with a lashed pair counting as one. It stays until the ladder is swept, mended or salvaged.
- Any ladder with snow on it can be swept. That takes half as long as a reseat, needn't wait for a porter, and leaves the ladder as slack or as loose as it was.
- In a gale, other orders are still taken, but wait for it to end, with no walking or fetching. One that's half done keeps its work, even if the keeper goes off to sweep. Only in a gale do sweeps go ahead of other orders, and they stay ahead when it ends.

### Collecting

- Base camp can collect a ladder that has an end on the moraine when you ask, in either weather. It may be single or lashed, and loose or not.
- Base camp takes two hours to get there, and then puts the ladder straight in the store, a lashed pair as two. Until then it isn't spare, and porters may use it.
- The keeper has no part in it, and it takes no turn among the keeper's orders. Several ladders may be waiting, each with its own two hours. The menu still offers to collect one that's waiting, and says that asking again starts afresh.
- Base camp waits for a porter to step off, and takes the ladder before the next steps on. It also waits for a gale to end, though the two hours pass meanwhile.
- If the glacier takes the ladder first, or at the same moment, the collection is dropped with a message. A queued lay may be dropped too, if a collection replaces the salvage that it counted on.
- The menu says what would happen if you asked, or asked again, and gave no more orders. If a gale would delay base camp, even by way of a porter who holds it up, the menu gives the real wait in whole hours. Otherwise it says "2 h", even if a porter would have to step off. It says so if the ladder would be lost or the season would end first, and still offers the choice.
- If an order is refused only for lack of ladders that base camp is bringing, the refusal says so. It doesn't count on a ladder that would be lost first.

### The scout

- A line is made of ramps, dots and laid ladders, and bears at least light packs. A laid ladder counts as it is, or as it would be if swept or mended now, even if it's loose. A line is *within reach* if its ladders, laid and new, number no more than those that aren't lost.
- The scout suggests a line just when one is within reach. It bears the heaviest pack that any such line bears. Among those, the scout prefers few new ladders, narrow gaps and a line that lasts. So it asks for a ladder to be mended or replaced once its countdown starts, if that would help.
- The scout counts snow. It ignores gales and porters who are cut off, and never asks for a collection.

### Flags and cards

- When the scout's line needs a ladder swept, reseated or lashed, that ladder's flag says which, beside any countdown. It says "sweep" when that's all that it needs.
- When the line needs more ladders than are spare, every laid ladder that it doesn't use is flagged "salvage".
- "Being collected" takes the place of any of those four words. A countdown, "sagging" or "off route" stays beside it.
- A ladder is never called "off route" if the scout's line uses it, or if porters would but for a gale.
- A block on which porters are cut off is flagged with their count, as in "2 cut off".
- A ladder's *card* shows when you point at it, and heads its menu. What it says that the ladder bears is for a whole crossing, so that counts any snow or gale that's due meanwhile. Its gauges show the present.
- Once a gale is forecast, cards and menu choices say which packs a ladder would bear in one, at its present span, slack and snow.

### The advice

Like the flags, the advice may be half a game hour old. It counts a collection as a salvage that's already ordered, and doesn't ask for a sweep or a mend that one has replaced.

- "A ladder is loose" comes first. Next, it says when only a gale shuts the way to some pack.
- With no way up and no line within reach, nothing glows, and the advice says whether too few ladders are left or the ice leaves no line.
- With no way up but a line within reach, it says the first of these that applies:
  1. It says to salvage first, while a ladder that's flagged "salvage" has no such order.
  2. It says that base camp is bringing ladders, while the line is short of them. If all the line's orders have been given, that's still headed "The keeper is on it".
  3. It says that the keeper is on it, or else to bridge the glowing gaps, or else that the line only needs sweeping or mending.
  4. If all that's left to mend is being collected, it says to cancel that or find another way. The advice about sag does the same.
- The advice about a ladder that's loose, slipping or off the route offers a salvage as a choice, and that about sag says to mend a ladder "if its flag says to". None of those promises a flag.
- "Porters are cut off" takes the place of "The way is open", and all other advice comes before it.

### The page

- You choose fair weather or wild before a season starts, on the same ice, and "Try it again" and "New glacier" keep the choice.
- The address names the glacier and the weather, so a friend can play the same season. `?glacier=12&weather=wild` is wild, any other address that names a glacier is fair, and one that names none starts wild.
- The browser keeps your best score for each glacier's number in each weather, whichever ice it was made on. One that was saved with no weather counts as fair.
- A season isn't saved, so the page asks before you reload or leave one that's under way.
- In any window that's at least 320 pixels wide, the map is at least 300. The page may scroll down, but never sideways.
- In a narrow window, the menu of a ladder on the moraine rises from the bottom corner, so that all its choices show. On a phone that's on its side, a full menu still scrolls.

## What's proved

`stet prove` checks these. The proofs cover calls that return, and don't show that the code never panics. They take the geometry as given: where the blocks, the ramps and a ladder's ends are, and how long a span or a walk is. A *tick* is one step of the clock, a fortieth of a game hour.

**Weather.** A wild season has three snowfalls and three gales, within the hours that the rules give, and a fair season has none.

**Ladders.** That the keeper makes the move that you ordered, in its turn or once a gale is over, is only tested.

- The ladders always add up to seven. Whatever you order, none is moved or lost while a porter is on it, and none is laid or lifted in a gale.
- Outside a gale, laying succeeds just when the gap has no ladder, the keeper carries enough, and they fit and would bear a light porter all the way over. Mending and salvaging succeed just when there's a ladder with nobody on it, the keeper has enough ladders and room for any that are taken up, and what's put back fits.
- Sweeping succeeds just when there's a ladder with snow on it, and takes off only the snow. A ladder that's laid or mended has none.
- Those moves, and a porter's stepping on, change nothing if they're refused, and never change the store or another gap's ladder.
- A ladder holds a porter just when it isn't loose, each end is on its block, it isn't wholly in the rubble, and its sag would be within the limit. A porter who tries to step on does so just when it's free and would hold them all the way over, and it then does, whatever the weather.
- As time passes, a ladder comes loose just when an end leaves its block or both reach the rubble, and is lost just when it has been loose for 16 hours. Its slack and its snow grow just as the rules say, and neither is ever negative.
- On a ladder with no snow or slack, a longer span or a heavier pack never sags less. From a meter up, a span that's 10 cm longer always sags more.

**Collecting.**

- No ladder leaves the map unless the glacier takes it, the keeper had an order of some kind for it, or you asked to have it collected at least two hours before.
- Asking succeeds just when the ladder has an end on the moraine, and starts its two hours afresh. Nothing else makes a request or changes its time, and canceling or a new order at that gap ends it. That it outlasts what you order or cancel at other gaps is only tested.
- A ladder that's waiting to be collected is still on the map, and the keeper has no order for it.
- On its turn, base camp takes a ladder just when its two hours are up, nobody is on it and there's no gale. The ladder goes to the store, and no other is touched. That base camp gets a turn at every tick, ahead of the next porter, is only tested.

**Porters and the score.**

- What's open to a porter is just the ramps and the ladders that would hold them, in either direction. A ladder joins the ground under its two ends.
- The search for a way up always ends, and finds the shortest if there is one. Told what's open, a porter heads for the first ramp or ladder on that way, or waits if there's none. That they're told in time, for their own pack, and then walk where they chose, is only tested.
- Every porter who has arrived is in just one place, with the pack that they brought: on foot, on a ladder, at the high camp or gone home. A porter steps off a ladder just when their crossing ends.
- The score is the loads of the porters who have finished, each of whom stood at the high camp. The counts of those who finished and who turned back are right too. That porters get there at all, that they never jump a crevasse, and who turns back, are only tested.

**The scout.** It builds its line from a list of the ramps, the dots, and each laid ladder as it is or would be after some work. The proofs cover its choice from that list, with the snow that's to come and no gales. That the list is right and complete, and that the glowing gaps and the flags ask for the chosen line, are only tested.

- The line joins the moraine to the shelf, and never takes more ladders than are left. Each of its ladders would bear a porter all the way over, and none is counted both as it lies and as it would lie once mended.
- If any line within reach bears a pack, there's a suggestion, and it bears that pack or a heavier one. With no suggestion, the scout finds that too few ladders are left just when more would make a line.

**Flags and the advice.** These are about the lists that the map is drawn from. That they're drawn and kept up to date is only tested.

- Every ladder and every order gets a marker to click.
- The blocks that are listed as cut off are just those on which porters are, each with its count. That a block is listed only once is only tested.
- The advice never says "The way is open" while that list has a block, or "Porters are cut off" while it has none.
- The advice says to salvage first only while a flag says "salvage" and the keeper has no such order. It blames snow only while a flag says "sweep", and says that the line only needs mending only while one says "reseat" or "lash". A ladder that's being collected has none of those flags. That the advice speaks up when it should is only tested.

Rule 8 is checked at run time. Whenever a glacier is chosen, its opening is played out of sight in fair weather, and has to end before any storm could matter. That it goes the same way in wild weather, and that some ice always passes, are only tested. `slow/openings.sh` takes about five minutes to try glaciers 1 to 9999, of which 22 have other ice.

## What's only tested

`stet test` runs the tests, some of which need Chromium. Every rule that isn't proved above is only tested, and so is the geometry. Most files have their small tests beside them. These are the larger checks, which are in `season/`.

- `referee.tests` watches every tick of 27 seasons, ten of them wild, with poor orders, neglect and random collections. It holds each porter's choice to within 10 cm of a model (`porters/chart.tests`). It also follows each porter, the score (`roster.tests`), each move of a ladder and each collection (`requests.tests`).
- `reach.tests` holds the scout, and the advice when there's no way up or a gale shuts one, to a model that tries every line, at every fifth hour of 16 badly played seasons.
- `cut_off.tests` checks what's said of porters who are cut off at every hour of 16 seasons. `signposts.tests` checks what the advice and the refusals say of flags and base camp at every hour of 12.
- `hindsight.tests` and `prospect.tests` hold the forecasts of slips, breaks and collections to what then happens.
- `scores.tests` holds 34 fair seasons and the total of 30 wild ones to recorded figures. It also shows that following the scout delivers less in wild weather, and that reseating before gales wins some back.

All that the page shows is only tested. Its tests play whole seasons and the first season above, read back the figures, measure what's drawn against the drawn ice, and measure the map in 138 sizes of window. Colors were only checked by eye.

## The code

It's all in site/src. The first four folders have the rules, with no vars or views.

| Where | What |
|-|-|
| ice/ | Geometry, the glacier and its weather, all worked out from the glacier's number |
| ladders/ | Where a ladder fits, and how it sags and slips. icefall.stet has every ladder and the moves, and creep.stet and comparisons.stet are its parts |
| porters/ | Routes, and the porters who walk them |
| season/ | The choice of ice, the keeper, base camp, the film, and the tick in season.stet. The scout, the forecasts, what_if.stet, the report, the flags and the advice read a season without changing it |
| game.stet, records.stet | The page's state |
| words.stet | The wording of cards, flags and messages. The advice has its own |
| app.stet, map/, controls/, panel/, ending/ | The views |

Tests share their fixtures through the files whose names end in `_fixtures.tests`. They play long seasons from a `Script` in `season/players.tests`, and drive the page with `page_steps.tests`. The models, the referee and the figures in claims repeat the rules on purpose, so never merge them with the code that they check.

The page uses Stet's look, icons, dialog, menus, floating, toasts and shortcuts. It leaves out two parts that might have fitted. The card that follows the pointer is a floating panel and not a tooltip, since a tooltip would need a forecast for every gap in advance. And the map isn't in extra/zoomable, since a player has to see the whole route to notice trouble.
