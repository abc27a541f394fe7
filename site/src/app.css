main {
  display: grid;
  grid-template-columns: 1fr 22rem;
  height: 100dvh;
}

.stage {
  position: relative;
  display: grid;
  place-items: center;
  container-type: size;
  overflow: clip;
  background: #081d36;
}

.board {
  position: relative;
  width: 100cqmin;
}

aside {
  display: flex;
  flex-direction: column;
  gap: 1.1rem;
  padding: 1.1rem 1.25rem;
  overflow-y: auto;
}
