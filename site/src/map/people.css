.shadow { fill: #0b254033; }
.legs { stroke: #1d2838; stroke-width: 0.26; stroke-linecap: round; }
.coat { fill: #2c3a52; }
.hood { fill: #3f5273; }
.bundle { stroke: #1d2838; stroke-width: 0.08; }
.pack-light { fill: #3ecf8e; }
.pack-medium { fill: #ffd23f; }
.pack-heavy { fill: #b78bff; }
.portrait { height: 2.4em; padding: 0.15em 0.3em; border-radius: 0.4em; background: #dcebf5; }

.keeper { transition: translate 0.25s; }
.body { scale: 1.3; transition: scale 0.12s, opacity 0.12s; }
.climbing .body { scale: 0.95; opacity: 0.7; }
.parka, .helmet { stroke: #3a1014; stroke-width: 0.07; }
.parka { fill: #e5323f; }
.face { fill: #c68b5e; }
.helmet { fill: #fff; }
.effort { fill: none; stroke: #e5323f; stroke-width: 0.2; }
