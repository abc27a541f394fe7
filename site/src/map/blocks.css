.band-0 { --sunny: #0f3a5e; --shaded: #0c2f50; }
.band-1 { --sunny: #17618f; --shaded: #124b78; }
.band-2 { --sunny: #3b9fc7; --shaded: #2678a8; }
.band-3 { --sunny: #9edcee; --shaded: #68b3d6; }
.sunny { fill: var(--sunny); }
.shaded { fill: var(--shaded); }

.snow { fill: #f3f9fd; stroke: #fff; stroke-width: 0.12; }
.facet { fill: #7fb6dc26; }
.ripples { fill: none; stroke: #cadfee; stroke-width: 0.1; }
