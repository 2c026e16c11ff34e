.map {
  position: relative;
  container-type: inline-size;
  user-select: none;
  aspect-ratio: 3 / 2;
}

canvas {
  position: absolute;
  inset: 0;
  width: 100%;
  height: 100%;
}

#works {
  cursor: crosshair;
  /* One finger draws, and two zoom and pan the page. */
  touch-action: pinch-zoom;
}

#works.grabbable { cursor: grab }
