.markers { position: absolute; inset: 0; outline: none; }

/* Markers can overlap, so their parts are layered across them all: each one's middle takes the
   pointer first, then the rest of a ladder's, then the rest of a free gap's. A z-index or a
   transform on a marker itself would undo that. */
.marker {
  position: absolute;
  display: flex;
  align-items: center;
  justify-content: center;
  width: 6.4%;
  min-width: 0;
  height: 6.4%;
  min-height: 0;
  margin: -3.2%;
  padding: 0;
  border-radius: 50%;
  background: none;
  cursor: pointer;
}

.marker:hover, .marker:focus-visible { outline: 2px solid var(--ladder); }

.marker::before, .bridged::after, .suggested::after {
  content: "";
  position: absolute;
  border-radius: 50%;
}

.marker::before { z-index: 2; width: 20%; height: 20%; }
.bridged::after { inset: 0; z-index: 1; }

/* On a small map, a shadow pads a dot out. It takes no clicks, so none is taken from a neighbor. */
.free::before {
  --padding: max(0px, 3.8px - 0.64cqmin);
  background: #ffe9b8;
  box-shadow: 0 0 0 var(--padding) #ffe9b8, 0 0 0 calc(var(--padding) + 1.5px) #081d36;
}

.suggested::before, .suggested::after {
  width: 36%;
  height: 36%;
  border: 2px solid #fff;
  background: var(--ladder);
}

.suggested::before { animation: beckon 1.6s infinite; }

/* A glowing dot is drawn again above the flags, so that none can hide it. */
.suggested::after { z-index: 4; min-width: 14px; min-height: 14px; pointer-events: none; }

@keyframes beckon {
  from { box-shadow: 0 0 0 0 var(--ladder); }
  to { box-shadow: 0 0 0 1.8cqmin transparent; }
}

@media (prefers-reduced-motion) {
  .suggested::before { box-shadow: none; animation: none; }
}

.turn, .flag {
  z-index: 3;
  border-radius: 1em;
  color: #fff;
  font-size: max(0.625rem, 1.55cqmin);
  font-weight: 700;
  line-height: 1.6;
  box-shadow: 0 1px 3px #0007;
}

.turn { min-width: 1.6em; background: #c81e2c; text-align: center; }

.flag {
  position: absolute;
  left: 85%;
  padding: 0 0.55em;
  background: #34445c;
  white-space: nowrap;
  pointer-events: none;
}

.far-right .flag { right: 85%; left: auto; }
.soon { background: #ffd23f; color: #2b2100; }
.dire { background: #c81e2c; color: #fff; }

/* The further right it is, the more of it hangs to the left, so it never leaves the map. */
.break { left: var(--across); translate: calc(-1 * var(--across)) -100%; }

.break::after {
  content: "";
  position: absolute;
  top: 90%;
  left: var(--across);
  width: 0.7em;
  height: 0.9em;
  background: inherit;
  clip-path: polygon(0 0, 100% 0, 50% 100%);
  translate: -50%;
}

/* It stays on the map, and under the dots, since one of those would free the porters. */
.cut-off { left: clamp(3.2em, var(--across), 100% - 3.2em); z-index: 1; translate: -50% -50%; }
