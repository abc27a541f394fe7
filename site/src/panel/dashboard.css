section { display: grid; gap: 0.5rem; }
header { display: flex; align-items: baseline; justify-content: space-between; }
h2 { margin: 0; font-size: 1.1rem; }
p, ul, dl, dd { margin: 0; padding: 0; }
small { color: var(--muted-foreground); }

.clock { display: flex; align-items: center; gap: 0.5rem; }
.clock label { flex: 1; gap: 0.25rem; margin-inline-end: 0.4rem; }
.clock progress { width: 100%; }

.advice {
  min-height: 6.4rem;
  padding: 0.65rem 0.8rem;
  border-radius: var(--radius);
  background: var(--card);
}

.advice strong { color: #9edcee; }
.advice p { margin-top: 0.15rem; font-size: 0.85rem; line-height: 1.35; }
.urgent { background: #362f17; }
.urgent strong { color: #ffd23f; }

.packs { display: grid; gap: 0.35rem; list-style: none; }
.packs li { display: flex; align-items: center; gap: 0.7rem; margin: 0; }
.kind { display: grid; flex: 1; line-height: 1.25; }
.kind b { text-transform: capitalize; }
.passage { color: #6fe0ad; }
.blocked { color: #ffd23f; }

.tally { display: grid; grid-template-columns: repeat(4, 1fr); gap: 0.4rem; text-align: center; }

.tally div {
  display: flex;
  flex-direction: column-reverse;
  padding: 0.4rem;
  border-radius: var(--radius);
  background: var(--card);
}

.tally dd { font-size: 1.25rem; font-weight: 700; line-height: 1.2; }
.tally dt { color: var(--muted-foreground); font-size: 0.8rem; }
.tally svg { display: block; width: 100%; height: 1.7rem; }
.lost svg { filter: grayscale(1); }
