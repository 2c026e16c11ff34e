.map {
  position: relative;
  /* A ring on an edge hangs over the panels beside the map. */
  z-index: 1;
  container-type: inline-size;
  user-select: none;
  aspect-ratio: 3 / 2;
}

canvas {
  position: absolute;
  inset: 0;
  width: 100%;
  height: 100%;
}

#works {
  cursor: crosshair;
  /* One finger draws, and two zoom and pan the page. */
  touch-action: pinch-zoom;
}

#works.grabbable { cursor: grab }

.busy {
  position: absolute;
  inset: 0;
  display: grid;
  place-content: center;
  margin: 0;
  background: rgb(14 22 32 / 0.75);
  font: italic 28px var(--font-heading);
}
