li + li { margin-top: 0.4rem; }
b { color: var(--ladder); }
h2 { outline: none; }
