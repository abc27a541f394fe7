text {
  fill: #2f2a25;
  font-size: 1.05px;
  font-weight: 700;
  letter-spacing: 0.14em;
  text-anchor: middle;
  text-transform: uppercase;
}

.high { fill: #44688a; }
.cord { fill: none; stroke: #4a4038; stroke-width: 0.08; }
.flag-0 { fill: #2f6fd6; }
.flag-1 { fill: #dfe6ec; }
.flag-2 { fill: #dc3c3c; }
.flag-3 { fill: #2f9e5b; }
.flag-4 { fill: #f5c928; }
