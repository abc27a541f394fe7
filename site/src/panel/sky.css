.choice { display: grid; grid-template-columns: 1fr 1fr; width: 100%; }
.choice [aria-pressed="true"] { background: #9edcee; color: #081d36; }

/* No more than two storms are ever forecast, and the panel doesn't shift as they come and go. */
.forecast {
  display: grid;
  grid-template: 2.9rem / 1fr 1fr;
  gap: 0.4rem;
  margin: 0;
  padding: 0;
  list-style: none;
}

.forecast li {
  display: flex;
  align-items: center;
  gap: 0.55rem;
  margin: 0;
  padding: 0 0.7rem;
  border-radius: var(--radius);
  background: var(--card);
  font-size: 0.85rem;
  font-variant-numeric: tabular-nums;
  line-height: 1.25;
}

.forecast b { display: block; }
.forecast .started { background: #9edcee; color: #081d36; }
.clear { grid-column: span 2; color: var(--muted-foreground); }
