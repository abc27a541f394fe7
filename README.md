# Keeper of the Icefall

A game in a web page, drawn in HTML and SVG. You have seven ladders and ten days (about five minutes) to keep porters crossing a glacier whose blocks never stop sliding and turning. The season ends with the loads that they delivered, and a time-lapse of your shifting trail.

It's written in Stet, whose pages are experimental, and it has only been tried in Chromium.

    stet run --watch    # serves the page, and needs Node 22.15 or later
    stet test           # some of the page tests need Chromium
    stet prove

## How to play

- **Click a dot in a crevasse,** and the keeper walks out to lay a ladder there. The glowing dots are a scout's suggestion, which you can often beat.
- **Click a ladder** to reseat it, lash on a second or salvage it. The menu says how long each choice would last, and the clock stops while it's open.
- **Your route creeps downhill,** so salvage ladders at the bottom, and use them on the cracks that open at the top.
- P pauses, F speeds the clock up, and Tab and Enter work on the gaps. On a touch screen, a tap opens a gap's menu.

The address names the glacier, so a friend can play the same one. The browser keeps your best score on each. It doesn't keep a season that's under way, so a reload starts that again.

## The rules

From the brief:

1. Every ladder is placed, carried, stored or lost, and the total never changes.
2. An occupied ladder can't be lifted.
3. Porters take the shortest route whose ladders rest on ice at both ends and can bear them, or else they wait.
4. Longer spans sag more under each load.

Where the brief was silent, these were decided:

- Each pair of neighboring blocks has one place to cross. A ladder is 4 m long, and a lashed pair 7 m. Either takes one porter at a time.
- Sag grows with the porter's weight and the square of the span, and a ladder bears a porter if it would sag 30 cm at most. Each crossing leaves a little sag behind, until the ladder is reseated.
- A ladder only counts as holding a porter if it would hold for the whole crossing, so nobody ever falls.
- A ladder that slips off the ice, or lies wholly in the moraine's rubble, is lost 16 hours later.
- A block that meets the moraine or the snow shelf is walked onto without a ladder, at the middle of where they meet.
- "Shortest" is by distance, and ignores queues. Porters choose again whenever a ladder is moved or stretched, and every quarter of a game hour as the ice creeps.
- A porter turns back if eight with the same pack are already waiting or on their way.
- The keeper carries three ladders, needs none to get about, and waits for a porter to step off before lifting one.

## What's proved

The proofs cover calls that return. They don't show that the code never panics, or that the route search ends.

- The placed, carried, stored and lost ladders always add up to seven (`ladders/icefall.stet`).
- Laying, reseating, lashing and salvaging leave every occupied ladder exactly as it was, and change nothing if they're refused. A salvage succeeds just when there's a ladder there, nobody is on it and the keeper has room.
- A porter who tries to step onto a ladder does so just when it's free and would hold them all the way over. Whenever a porter is on a ladder, each end is within its block's outline and the sag is within the limit. The geometry that finds the ends, the outlines and the span is only tested.
- A ladder is never lost without first hanging loose.
- The ladders listed as open to a porter are just those that would hold them (`porters/trail.stet`). Given such a list, the route that's found is real, no other is shorter, and none is found only if there's none (`porters/route.stet`). A porter who chooses a way heads for that route's first step, or waits if there's none (`porters/walker.stet`).
- A longer span or a heavier pack never sags less. From a meter up, a span that's 10 cm longer always sags more (`ladders/sag.stet`).

## What's only tested

- The geometry, and that generated glaciers fill the valley, don't overlap and can be bridged at the start. Nothing promises that a way can be kept open at every hour.
- That porters choose again in time and from the right list, walk where they chose, stay on the ice and are all accounted for.
- The keeper's errands, the forecasts, the scout, the advice, the score and the time-lapse.
- All that the page shows. Its tests play whole seasons, read back the figures, and measure the drawn ladders, porters and trail against the drawn ice.

## The code

It's all in site/src.

| Where | What |
|-|-|
| ice/ | Geometry, and the glacier, whose whole season is worked out from its seed |
| ladders/ | Where a ladder fits, how it sags and slips, and the count of them all |
| porters/ | Routes, and the porters who walk them |
| season/ | The keeper, the tick that drives everything, the forecasts and the film |
| game.stet, records.stet | The page's state |
| map/, controls/, panel/, ending/ | The views |

The first four have no vars or views.

The page uses Stet's look, icons, dialog, menus, floating, toasts and shortcuts. It leaves out two parts that might have fitted. The card that follows the pointer is a floating panel and not a tooltip, since a tooltip would need a forecast for every gap in advance. And the map isn't in extra/zoomable, since a player has to see the whole route to notice trouble.
