main {
  display: grid;
  grid-template: "stage title" auto "stage panel" minmax(0, 1fr) / 1fr 22rem;
  height: 100dvh;
}

header { grid-area: title; padding: 1rem 1.25rem 0; }
header p { margin: 0; }
h1 { margin: 0; font-size: 1.7rem; }

.stage {
  position: relative;
  display: grid;
  grid-area: stage;
  place-items: center;
  container-type: size;
  overflow: clip;
  background: #081d36;
}

.board { position: relative; width: 100cqmin; }

.paused {
  position: absolute;
  inset: 0.75rem 0.75rem auto auto;
  margin: 0;
  padding: 0.2rem 0.9rem;
  border-radius: 1rem;
  background: var(--card);
  font-weight: 700;
}

aside {
  display: flex;
  flex-direction: column;
  grid-area: panel;
  gap: 1.1rem;
  padding: 1rem 1.25rem;
  overflow-y: auto;
}

@media (max-aspect-ratio: 1) {
  main { grid-template: "title" auto "stage" 100vw "panel" 1fr / 100%; height: auto; }
  header { padding-block: 0.6rem; }
  h1 { font-size: 1.35rem; }
}
