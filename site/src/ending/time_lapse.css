.trace { fill: none; stroke-width: 0.16; stroke-opacity: 0.55; }
.latest .trace { stroke-width: 0.5; stroke-opacity: 1; }
