.overcast { fill: #4a6078; fill-opacity: 0.2; }
.flake, .flake-edge, .gust { fill: none; }
.flake-edge { stroke: #4f7ba3; stroke-width: 0.2; stroke-opacity: 0.55; }
.flake { stroke: #fff; stroke-width: 0.1; }
.gust { stroke: #6f9cc2; stroke-width: 0.16; stroke-opacity: 0.85; }

@media (prefers-reduced-motion) {
  .sheet { transform: none; }
}
