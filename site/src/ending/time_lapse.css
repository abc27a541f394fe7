.trace { fill: none; stroke-width: 0.14; stroke-opacity: 0.42; }
.latest .trace { stroke-width: 0.5; stroke-opacity: 1; }
