.timeline {
  container-type: inline-size;
  display: grid;
  grid-template-columns: 170px minmax(0, 1fr);
  gap: 8px 16px;
  padding: 12px 14px 8px;
  border-radius: 0 0 10px 10px;
  background: var(--panel);
}

.controls { display: grid; gap: 8px; align-content: start }
.controls button { min-height: 42px; font-size: 15px; font-weight: 600 }

.reading {
  display: grid;
  margin: 0;
  font-size: 14px;
  font-variant-numeric: tabular-nums;
  line-height: 1.35;
  text-align: center;
}

.reading span { color: var(--muted-foreground); font-size: 13px }

.chart { position: relative }
.chart:has(:focus-visible) { outline: 2px solid var(--lamp); outline-offset: 3px }
svg { display: block; width: 100%; height: 76px; overflow: visible }
svg * { vector-effect: non-scaling-stroke }

/* The slider lies unseen over the chart, so dragging on the chart moves the clock. The middle of its
   thumb stops half a thumb short of each end, so it overhangs the chart by that much. */
input {
  --thumb: 16px;
  position: absolute;
  inset: 0 calc(var(--thumb) / -2);
  width: calc(100% + var(--thumb));
  max-width: none;
  height: 100%;
  opacity: 0;
  cursor: ew-resize;
}

input:disabled { cursor: default }

/* A press on the thumb would pick it up, and not move it to the pointer. */
input::-webkit-slider-thumb { width: var(--thumb); pointer-events: none }
input::-moz-range-thumb { width: var(--thumb); pointer-events: none }

.night { fill: #121c28 }
.wanted { fill: var(--line) }
.lit { fill: var(--lamp) }
.unlit { fill: #8c3640 }
.wind { fill: #35826d; color: #7fd6bc }
.blackout { fill: rgb(255 90 100 / 0.3); color: var(--alarm) }
.stored { fill: none; stroke: #3fa7e6; stroke-width: 2.5 }
.now { stroke: white; stroke-width: 2 }

.hours {
  display: grid;
  grid-template-columns: repeat(4, 1fr);
  justify-items: start;
  color: var(--muted-foreground);
  font-size: 12px;
  line-height: 20px;
}

.legend { position: absolute; right: 0; bottom: 2px; display: flex; gap: 1em; color: var(--lamp); font-size: 11px }
.legend :first-child { color: var(--water) }

.week { position: relative; row-gap: 0 }
.week rect { shape-rendering: crispEdges }
.week .wanted { fill: #6b7686 }
.week .unlit { fill: var(--alarm) }

/* A forecast may take two lines, and mustn't move a slider from under the pointer when it does. */
.week .reading { align-content: center; height: 56px }

/* There's no room for the legend beside the hours, so the chart gives up some of its height. */
@container (width < 780px) {
  .chart { margin-top: 10px }
  svg { height: 66px }
  .legend { inset: -18px auto auto 0 }
}

/* A week's names never leave room for it. */
@media (width >= 640px) {
  .week .controls { grid-row: span 2 }
  .week .chart { margin-top: 14px }
  .week svg { height: 66px }
  .week .legend { inset: -18px auto auto 0 }
}

@media (width < 640px) {
  .timeline { grid-template-columns: minmax(0, 1fr) }
  .controls { grid-template-columns: 1fr 1fr; align-items: center }
  .chart { margin-top: 14px }
  .week .chart { margin-top: 22px }
  svg { height: 76px }
}

@media (width < 390px) {
  .week .reading, .week .reading span { font-size: 11.5px }
}
