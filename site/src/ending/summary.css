section { display: grid; gap: 0.5rem; }
h2 { margin: 0; font-size: 1.1rem; }
p, dl, dt, dd, ol, li { margin: 0; padding: 0; }

.verdict { font: italic 1.05rem var(--font-heading); }

.results {
  display: grid;
  grid-template-columns: 1fr auto;
  gap: 0.35rem;
  padding: 0.7rem 0.8rem;
  border-radius: var(--radius);
  background: var(--card);
}

.results dd { font-weight: 700; text-align: end; }

.days { display: flex; align-items: end; gap: 3px; height: 5.4rem; list-style: none; }
.days li { flex: 1; font-size: 0.75rem; text-align: center; transition: opacity 0.3s; }
.days span { display: block; min-height: 2px; border-radius: 3px 3px 0 0; }
.ahead { opacity: 0.45; }

.stormy-days { display: flex; gap: 3px; color: #9edcee; font-size: 0.8rem; }
.stormy-days > span { display: flex; flex: 1; min-width: 0; justify-content: center; }
.legend { display: flex; gap: 1rem; justify-content: center; color: var(--muted-foreground); }
.legend span { display: flex; align-items: center; gap: 0.3rem; }

input { width: 100%; margin: 0; }
.reel { display: flex; align-items: center; justify-content: space-between; }
.moment { font-variant-numeric: tabular-nums; }
