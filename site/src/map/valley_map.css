.valley {
  display: block;
  width: 100%;
  overflow: visible;
  stroke-linecap: round;
  stroke-linejoin: round;
  text-rendering: geometricPrecision;
  user-select: none;
  pointer-events: none;
}
