# Keeper of the Icefall

A game in a web page, drawn in HTML and SVG. You have seven ladders and ten days (about five minutes) to keep porters crossing a glacier whose blocks never stop sliding and turning. In wild weather, you have snowfalls and gales to prepare for too. The season ends with the loads that they delivered, and a time-lapse of your shifting trail.

It's written in Stet, whose pages are experimental, and it has only been tried in Chromium.

    stet run --watch    # serves the page, and needs Node 22.15 or later
    stet test           # some of the page tests need Chromium
    stet prove
    slow/openings.sh    # plays the opening of 9,999 glaciers, in about five minutes

## How to play

- **Choose fair weather or wild** before the season starts.
- **Click a dot in a crevasse,** and the keeper walks out to lay a ladder there. The glowing dots are a scout's suggestion, which you can often beat.
- **Click a ladder** to reseat it, lash on a second, salvage it or sweep off its snow. The menu says how long each choice would last, and the clock stops while it's open.
- **Watch the flags.** They count down to a slip, and say when the scout would have a ladder swept, reseated, lashed or salvaged.
- **Look out for porters who are cut off.** Their block is flagged, as in "2 cut off". No gap glows for them, so it's up to you whether to spend a ladder.
- **Watch the forecast,** in wild weather. Snow weighs ladders down until they're swept. A gale halves what a single ladder may sag, and none can be moved until it's over, so reseat or lash them first. The scout won't tell you to.
- **Your route creeps downhill,** so salvage ladders at the bottom, and use them on the cracks that open at the top.
- **Have it collected,** from the menu of a ladder with an end on the moraine. Base camp takes it to the store in two hours, while the keeper works elsewhere.
- P pauses, F speeds the clock up, and Tab and Enter work on the gaps. On a touch screen, a tap opens a gap's menu.

In any window that's at least 320 pixels wide, the map is at least 300. The page may scroll down, but never sideways.

The address names the glacier and the weather, so a friend can play the same season. The browser keeps your best score on each glacier, in each weather. It doesn't keep a season that's under way, so it asks before you reload or leave.

## The rules

From the brief:

1. Every ladder is placed, carried, stored or lost, and the total never changes.
2. An occupied ladder can't be lifted.
3. Porters take the shortest route whose ladders rest on ice at both ends and can bear them, or else they wait.
4. Longer spans sag more under each load.

From the owner, since:

- A *line* joins base camp to the high camp by ramps, dots and laid ladders, and bears at least light packs. A laid ladder counts as it is, or as it would be if swept, reseated or lashed now, even if it's loose. A line is *within reach* if its ladders, laid and new, number no more than those that aren't lost.
- The scout suggests only a line within reach, and suggests one whenever there is one. It bears the heaviest pack that any of them bears. Among those, the scout prefers few new ladders, narrow gaps and a line that lasts. So it asks for a ladder to be mended or replaced once its countdown starts, if that would help.
- When the scout's line needs more ladders than are spare, every laid ladder that it doesn't use is flagged "salvage". With no way up, the advice says to salvage first, for as long as one of those has no such order.
- When the line needs a ladder swept, reseated or lashed, that ladder's flag says which, beside any countdown. It says "sweep" when that's all that it needs. If such work is all that keeps the way shut, the advice says so.
- A porter is *cut off* when waiting on a block with no way up, though their pack has one from base camp. Each such block is flagged with its count. In place of "The way is open", the advice says "Porters are cut off", and all other advice comes first. The scout takes no notice of them, and they still count toward the eight that turn newcomers back.
- The advice never says "The way is open" while a porter is cut off, and never sends you to a flag that isn't there. Like the flags, it may be half a game hour old.
- A ladder that the scout's line uses is never called "off route".
- With no way up and no line within reach, nothing glows, and the advice says whether too few ladders are left or the ice leaves no line. "A ladder is loose" comes before all other advice.
- The keeper drops an order to lay a ladder that would bear nobody, keeps the ladders and says why. That's judged from the time that the order's turn comes, until it's laid. Reseating and lashing are still carried out, since they can save a ladder.
- A slipped ladder stays loose even if its crevasse closes.
- A season isn't saved.
- On every glacier, ordering the glowing gaps before the clock moves, in the order that Tab visits them, leaves a way open once the last is laid, with no order dropped. Where a number's own ice wouldn't allow that, other ice stands in, the same in both weathers. A best score goes with the number, whichever ice it was made on.
- A way is promised only at the start. Later the ice may leave none for hours, and the season goes on.
- The moraine itself doesn't hold up a ladder's end. Only the block under it does.
- Two ladders may lie across each other, and both hold.

The owner's rules for the weather:

- Before a season starts, you choose fair weather or wild, on the same ice. `?glacier=12&weather=wild` is wild, any other address that names a glacier is fair, and one that names none starts wild. "Try it again" and "New glacier" keep the choice. Best scores are kept separately, and those from before there was weather count as fair.
- A fair season has no storms, and given the same orders, plays out exactly as it did before there was weather.
- A wild season has three snowfalls and three gales. Each starts on the hour and lasts 12 hours, between hours 30 and 240, with at least six clear hours before the next. Their order and times come from the glacier's number alone. The forecast shows each from 24 hours ahead.
- As each hour of snowfall ends, 15 kg settles on every placed ladder, a lashed pair counting as one. It adds to the porter's weight in working out sag, but not slack. It stays until the ladder is swept, reseated, lashed or salvaged.
- A ladder with snow on it can be swept. That takes half as long as a reseat, leaves the ladder and its slack as they are, and needn't wait for a porter to step off.
- In a gale, a single ladder's sag limit is 15 cm, and a lashed pair keeps 30 cm.
- No ladder is laid or lifted in a gale. Orders to lay, reseat, lash or salvage are still taken, but wait for it to end, even one that's half done. Sweeps go ahead of them. Loose ladders are still lost after 16 hours.
- A porter steps onto a ladder only if it would bear them all the way over, in the weather to come. So whatever the weather does, nobody is ever on a ladder that sags past its limit.
- The scout counts snow, and ignores gales. When only a gale shuts the way to some pack, the advice says so, unless a ladder is loose.
- Once a gale is forecast, cards and menu choices say which packs a ladder would bear in one, at its present span, slack and snow.

Where those were silent, these were decided:

- An order that's waiting out a gale gets no walking or fetching either. One that was half done keeps the work that was done on it, even if the keeper goes off to sweep.
- Sweeps only go ahead in a gale, and one that has gone ahead stays there when the gale ends. A gap still has one order at most, so a sweep replaces any other order for its ladder.
- In a gale, as at any time, the order whose turn it is gets dropped as soon as it can't be done.
- Snow settles on a loose ladder too. It can be swept, and stays loose.
- What a card says that a ladder bears is still for a whole crossing. So it counts the snow or the gale that's due before a porter would be over, while its gauges show the present.
- A ladder isn't called "off route" if porters would use it but for a gale.
- The forecast counts whole hours that are still to pass, as the flags do.

The owner's rules for collecting:

- A ladder with at least one end on the moraine can be collected by base camp, in either weather. It may be single or lashed, and loose or not. That's judged when you ask.
- Base camp takes two hours to get to it, and then puts it straight in the store, a lashed pair as two. It isn't spare until then.
- Base camp takes only a ladder that you asked for, and never sooner than two hours after you asked. The scout never asks, and a season in which you don't plays out exactly as it did before.
- The keeper has no part in it, and it takes no turn among the keeper's orders. Several ladders may be waiting, each with its own two hours.
- Meanwhile the ladder's flag says "being collected", beside any countdown and in place of the scout's word. The advice counts it as a salvage that's already ordered, and doesn't ask for a sweep or a mend that it has replaced.
- With no way up and no salvage left to order, the advice says that base camp is bringing ladders, while the line is short of them. So does the refusal of an order that they would make possible.
- A queued lay may be dropped, with its message, if a collection replaces the salvage that it counted on.
- A gap still has one order at most. So a collection replaces the keeper's order for that ladder, a new order there replaces the collection, and "Cancel the order" cancels it. Asking again starts a fresh two hours.
- If the glacier takes the ladder first, the collection is dropped with a message.
- When a gale would delay base camp, the menu's choice says so, and gives the real wait in whole hours. When the glacier would take the ladder first, it says that. This goes for asking again too, and the choice is still offered.

Where those were silent, or met an older rule, these were decided:

- An occupied ladder can't be lifted, so base camp waits for a porter to step off, and takes the ladder before the next steps on. Porters may use it until then.
- No ladder is lifted in a gale, so base camp waits for one to end, even if the ladder is lost meanwhile. The two hours still pass in a gale, since it's only the keeper whose walking stops.
- If a ladder's 16 hours and base camp's two end at the same moment, the glacier takes it.
- The menu still offers a collection while one is waiting, and says that it would start afresh.
- What the menu says of a collection is what would happen if you gave no more orders. So it knows when a porter would hold base camp up until a gale starts, and it says so if the season would end first. With no gale in the way, it says "2 h" even if a porter would have to step off.
- A refusal doesn't count on a ladder that would be lost before base camp could take it.
- If the line is short but all its orders have been given, the advice is still headed "The keeper is on it". If all that's left to mend is being collected, it says to cancel that or find another way.
- The advice about a ladder that's loose, slipping or off the route still offers a salvage as a choice, and that about sag still says to mend a ladder "if its flag says to". None of those promises a flag.
- "Sagging" and "off route" aren't the scout's words, so they stay on the flag beside "being collected".
- In a narrow window, the menu of a ladder on the moraine rises from the bottom corner, so that all its choices show. On a phone that's on its side, a full menu still scrolls.

Where the brief was silent, these were decided:

- Each pair of neighboring blocks has one place to cross, even if one of them is under the shelf or the moraine, so long as the middle of the crevasse shows. A ladder is 4 m long, and a lashed pair 7 m. Either takes one porter at a time.
- Sag grows with the porter's weight and the square of the span, and outside a gale, a ladder bears a porter if it would sag 30 cm at most. Each crossing leaves a fortieth of its sag behind, until the ladder is reseated. That's rounded down to a millimeter, so spans up to about 1.6 m never slacken.
- A ladder only counts as holding a porter if it would hold for the whole crossing, so nobody ever falls.
- A ladder that slips off the ice, or lies wholly in the moraine's rubble, is loose, and is lost 16 hours later. It holds nobody until the keeper has reseated or lashed it.
- A block that meets the moraine or the snow shelf along a meter or more is walked onto without a ladder, by a ramp at the middle of where they meet. A porter whose block carries them half a meter into the moraine steps off there.
- "Shortest" is by distance, with each leg rounded to a centimeter, and ignores queues. Porters choose again as they reach new ground, whenever a ladder is moved, stretched or swept, and every quarter of a game hour as the ice creeps.
- A porter turns back if eight with the same pack are already waiting or on their way.
- The keeper carries three ladders, needs none to get about, and waits for a porter to step off before lifting one. An idle keeper is drawn aside from waiting porters, which changes nothing in the game.

## What's proved

The proofs cover calls that return, and don't show that the code never panics. They take the geometry as given: where the blocks, the ramps and a ladder's ends are, and how long a span or a walk is. They're about the game's rules, so all that the page shows is only tested.

A *tick* is one step of the clock, a fortieth of a game hour. A ladder's *slack* is the sag that past crossings have left in it.

**Weather** (`ice/weather.stet`)

- A wild season has three snowfalls and three gales of 12 hours each, between hours 30 and 240, with at least six clear hours before the next. A fair season has none.

**Ladders** (`ladders/icefall.stet`, `bridge.stet` and `sag.stet`)

These say what each move does. That the keeper makes the move that you ordered, in its turn or once a gale is over, is only tested.

- The placed, carried, stored and lost ladders always add up to seven.
- Whatever the player orders, no ladder is moved or lost while a porter is on it (`season/season.stet`).
- Whatever the player orders, no ladder is laid or lifted in a gale (`season/season.stet`).
- A newly laid ladder bears at least a light porter, for a whole crossing.
- Outside a gale, laying succeeds just when the gap has no ladder, the keeper carries enough, and they fit and would bear a light porter.
- Outside a gale, reseating, lashing and salvaging succeed just when there's a ladder with nobody on it, the keeper has enough ladders and room for any that are taken up, and what's put back fits.
- Sweeping succeeds just when there's a ladder with snow on it, and takes off the snow and nothing else. A ladder that's laid, reseated or lashed has none.
- Those moves, and a porter's stepping on, change nothing if they're refused. They never change the store or another gap's ladder.
- A ladder holds a porter just when it isn't loose, each end is on its block, it isn't wholly in the rubble, and its sag would be within the limit. That counts the porter, the snow and the slack. The limit is 30 cm, or 15 cm for a single ladder in a gale.
- A porter who tries to step onto a ladder does so just when it's free and would hold them all the way over. It then holds at every tick until they step off, whatever the weather does.
- As the ice creeps, a ladder comes loose just when an end leaves its block or both reach the rubble. It's lost just when it has been loose for 16 hours, and in no other way.
- As time passes, a ladder's slack changes only as a crossing ends, when it grows by a fortieth of the sag from the porter alone. Its snow grows by 15 kg just as each hour of snowfall ends. Neither is ever negative.
- On a ladder with no snow or slack, a longer span or a heavier pack never sags less. From a meter up, a span that's 10 cm longer always sags more.

**Collecting** (`season/season.stet`, `base_camp.stet` and `ladders/icefall.stet`)

The rules above about the total, occupied ladders and gales cover base camp too.

- No ladder leaves the map unless the glacier takes it, the keeper had an order of some kind for it, or you asked to have it collected at least two hours before.
- Asking succeeds just when the ladder has an end on the moraine, and starts its two hours afresh. Nothing else makes a request or changes its time, and canceling or a new order at that gap ends it. That a request outlasts what you order or cancel at other gaps is only tested.
- A ladder that's waiting to be collected is still on the map, and the keeper has no order for it.
- On its turn, base camp takes a ladder just when its two hours are up, nobody is on it and there's no gale. The ladder goes to the store, and no other is touched. That base camp gets a turn at every tick, ahead of the next porter, is only tested.
- With no requests, base camp's turn leaves every ladder as it was. That whole seasons then play out as before is only tested.

**Routes** (`porters/trail.stet`, `route.stet` and `walker.stet`)

- What's open to a porter is just the ramps and the ladders that would hold them, in either direction. A ladder joins the ground under its two ends.
- If there's an open way to the high camp, the search finds the shortest. Otherwise it finds none. It always ends.
- Told what's open, a porter heads for the first ramp or ladder on the shortest way, or waits if there's no way. That they're told in time, for their own pack, and then walk where they chose, is only tested.

**Porters and the score** (`season/season.stet` and `porters/caravan.stet`)

- Every porter who has arrived is in just one place, with the pack that they brought: on foot, on a ladder, at the high camp or gone home. A porter steps off a ladder just when their crossing ends.
- The score is the loads in the packs of the porters who have finished, and each of them stood at the high camp as they did. The counts of those who finished and who turned back are right too. That porters get there at all, that they never jump a crevasse on the way, and who turns back, are only tested.

**The scout** (`season/scout.stet` and `line.stet`)

The scout builds its line from a list of *hops*: the ramps, the dots, and each laid ladder as it is, or as it would be if swept, reseated or lashed. The proofs cover its choice from that list. That the list is right and complete, and that the glowing gaps and the flags ask for the line that it chose, are only tested. What a ladder bears is judged with the snow that's to come, and with no gales.

- The scout's line joins the moraine to the shelf, and never takes more ladders than are left. Each of its ladders would bear a porter for a whole crossing, and none is counted both as it lies and as it would lie once mended.
- There's a suggestion whenever a line is within reach. If any line within reach bears a pack, the suggested one bears that pack or a heavier one.
- With no suggestion, it finds that too few ladders are left just when more would make a line.

**Markers** (`season/report.stet`)

- Whenever the map's markers are worked out, every ladder and every order gets one. That they're kept up to date is only tested.

**Porters who are cut off, and the advice** (`season/cut_off.stet`, `report.stet` and `panel/advice.stet`)

These are about the lists that the flags are drawn from. That they're drawn and kept up to date is only tested.

- Whenever the list is worked out, it has just the blocks on which porters are cut off, each with its count. That a block is listed only once is only tested.
- The advice never says "The way is open" while that list has a block, and never says "Porters are cut off" while it has none.
- The advice says to salvage first only while a flag says "salvage" and the keeper has no such order. It blames snow only while a flag says "sweep", and says that the line only needs mending only while one says "reseat" or "lash". A ladder that's being collected has none of those flags. That the advice does speak up when it should is only tested.

## What's only tested

- The geometry, and that generated glaciers fill the valley and don't overlap.
- How the parts work together. A referee (`season/referee.tests`) watches every tick of 27 seasons on generated glaciers, ten of them wild. In 15 of them, the player also gives poor orders, cancels some and neglects the route. In six others, the player asks for collections at random. It checks that:
  - each porter's choice, or their waiting, agrees to within 10 cm with a model that works out the spans, the links and the shortest way for itself (`porters/chart.tests`);
  - porters walk where they chose unless they're held up at a ladder, never jump, and stay on their block (to within a centimeter), the moraine or the shelf;
  - the right ones turn back, and the score is that of the porters whom it followed to the camp (`season/roster.tests`);
  - a ladder is only moved or swept by the order whose turn it is, or by a collection, and nobody is on one that sags past its limit;
  - each collection is made at just the tick that it should be, or is dropped with a message (`season/requests.tests`).
- That fair seasons play out as they did. The tests hold 34 of them to figures from before there was weather (`season/fair.tests` and `scout.tests`), and 30 wild ones to their total from before there was collecting.
- The forecasts of slips and breaks, which `season/hindsight.tests` holds to what the ice then does. The flags on the map may be half a game hour old.
- The scout's list of hops, the orders that it asks for, and the advice when there's no way up or a gale shuts one. `season/reach.tests` holds them to a model that tries every line, at every fifth hour of 16 badly played seasons, half of them wild.
- What the advice says of porters who are cut off, and their flags, against the porters' model at every hour of 16 seasons (`season/cut_off.tests`).
- When the advice or a refusal says that base camp is bringing ladders, and that the advice about sag names no flag that a collection has replaced. `season/signposts.tests` tries random orders and collections at every hour of 12 seasons.
- What the menu says of a collection, which `season/prospect.tests` holds to what then happens.
- Which of the lines the scout prefers, and that on glaciers 1 to 30, following it delivers fewer loads in wild weather than in fair, and wins some back by reseating before gales.
- The keeper's errands, including when an order is dropped, that a ladder being collected isn't spare, the other advice, the weather forecast, what a card says of a gale, and the time-lapse.
- All that the page shows. Its tests play whole seasons, read back the figures, and measure the drawn ladders, porters and trail against the drawn ice. They measure the map in 138 sizes of window. Colors, such as the dots', were only checked by eye.

One rule rests on a check at run time. Every time a glacier is chosen, its opening is played through out of sight, and other ice stands in if an order is dropped or no way opens (`season/opening.stet`). That's done in fair weather, and has to end before any storm could matter. That it goes the same way in wild weather, and that some ice always passes, are only tested. `slow/openings.sh` tries glaciers 1 to 9999, of which 22 have other ice.

## The code

It's all in site/src.

| Where | What |
|-|-|
| ice/ | Geometry, the glacier and its weather, whose whole season is worked out from the seed |
| ladders/ | Where a ladder fits, how it sags and slips, and the count of them all |
| porters/ | Routes, and the porters who walk them |
| season/ | The choice of ice, the keeper, base camp, the tick that drives everything, the forecasts, the scout and the film |
| game.stet, records.stet | The page's state |
| map/, controls/, panel/, ending/ | The views |

The first four have no vars or views.

The page uses Stet's look, icons, dialog, menus, floating, toasts and shortcuts. It leaves out two parts that might have fitted. The card that follows the pointer is a floating panel and not a tooltip, since a tooltip would need a forecast for every gap in advance. And the map isn't in extra/zoomable, since a player has to see the whole route to notice trouble.
