.shelf { fill: #f3f9fd; }
.drift { fill: #d9e9f5; }

.rock { fill: currentColor; stroke: currentColor; stroke-width: 0.06; }
.shade-0 { color: #272f40; }
.shade-1 { color: #313a4d; }
.shade-2 { color: #3c465a; }
.shade-3 { color: #5b6a82; }

.moraine { fill: #a59b8f; }
.dark-stones { fill: #7d746c; }
.pale-stones { fill: #c2b9ad; }
