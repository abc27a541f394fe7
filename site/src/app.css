main {
  /* On a smaller map than this, the dots can't be told apart. */
  --least-map: 300px;
  display: grid;
  grid-template:
    "stage title" auto "stage panel" minmax(0, 1fr) / minmax(var(--least-map), 1fr) minmax(0, 22rem);
  height: 100dvh;
  min-height: var(--least-map);
}

header { grid-area: title; padding: 1rem 1.25rem 0; }
header p { margin: 0; }
h1 { margin: 0; font-size: 1.7rem; }

.stage {
  position: relative;
  display: grid;
  grid-area: stage;
  place-items: center;
  container-type: size;
  overflow: clip;
  background: #081d36;
}

.board { position: relative; width: 100cqmin; }

.paused {
  position: absolute;
  inset: 0.75rem 0.75rem auto auto;
  margin: 0;
  padding: 0.2rem 0.9rem;
  border-radius: 1rem;
  background: var(--card);
  font-weight: 700;
}

aside {
  display: flex;
  flex-direction: column;
  grid-area: panel;
  gap: 1.1rem;
  padding: 1rem 1.25rem;
  overflow-y: auto;
}

/* The panel goes under the map in an upright window, or if it would have under 20rem beside it. */
@media (max-aspect-ratio: 1), (width < calc(300px + 20rem)) {
  main {
    grid-template: "title" auto "stage" max(var(--least-map), 100vmin) "panel" 1fr / 100%;
    height: auto;
  }

  header { padding-block: 0.6rem; }
  h1 { font-size: 1.35rem; }
}
