.map {
  position: relative;
  aspect-ratio: 3 / 2;
}

canvas {
  position: absolute;
  inset: 0;
  width: 100%;
  height: 100%;
}
