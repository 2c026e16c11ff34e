/* The middle of the thumb stops half a thumb short of each end, so the slider overhangs the chart by
   that much. */
input {
  --thumb: 16px;
  position: absolute;
  inset: 0 calc(var(--thumb) / -2);
  width: calc(100% + var(--thumb));
  max-width: none;
  height: 100%;
  opacity: 0;
  cursor: ew-resize;
}

input:disabled { cursor: default }

/* A press on the thumb would pick it up, and not move it to the pointer. */
input::-webkit-slider-thumb { width: var(--thumb); pointer-events: none }
input::-moz-range-thumb { width: var(--thumb); pointer-events: none }
