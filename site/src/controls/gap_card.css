.facts { display: grid; gap: 0.35rem; width: 17.5rem; padding: 0.5rem; }
.brief { gap: 0; width: max-content; padding: 0.1rem 0.45rem; text-align: center; }
.facts p { margin: 0; font-size: 0.82rem; }
small { color: var(--muted-foreground); font-size: 0.75rem; }

.sags {
  display: grid;
  grid-template-columns: auto 1fr auto;
  gap: 0 0.6rem;
  align-items: center;
  font-size: 0.78rem;
}

.sag { font-variant-numeric: tabular-nums; text-align: end; }
.gauge { height: 0.35rem; overflow: hidden; border-radius: 1rem; background: #ffffff22; }
.gauge span { display: block; height: 100%; background: #9edcee; }
.gauge .over { background: #ff4d5e; }

.job { display: grid; padding-block: 0.15rem; text-align: start; }

/* A choice's words wrap, rather than make the menu wider than its facts. */
.job { max-width: 16.5rem; white-space: normal; }
.in-gale { color: #9edcee; }
