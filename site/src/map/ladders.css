path, polyline { fill: none; }

.edge { stroke: #3a1c10; stroke-width: 0.32; }
.metal { stroke: var(--ladder); stroke-width: 0.18; }
.lashing { stroke: #fff3c4; stroke-width: 0.46; stroke-dasharray: 0.14 0.09; stroke-linecap: butt; }
.loose .metal { stroke: #ff4d5e; stroke-width: 0.14; }
.snow-edge { stroke: #4f7ba3; }
.lying-snow { stroke: #fff; }
.planned { opacity: 0.5; }
.spare .edge { stroke-width: 0.22; }
.spare .metal { stroke-width: 0.12; }
.rack { stroke: #54463a; stroke-width: 0.22; }
.way { stroke: #3c6288; stroke-width: 0.26; stroke-dasharray: 0.05 0.6; }
