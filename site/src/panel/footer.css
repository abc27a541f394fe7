footer { display: grid; grid-template-columns: 1fr 1fr; gap: 0.5rem; margin-top: auto; }
.glacier { grid-column: span 2; color: var(--muted-foreground); }
