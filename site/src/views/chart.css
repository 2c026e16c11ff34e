.chart { position: relative }
.chart:has(:focus-visible) { outline: 2px solid var(--lamp); outline-offset: 3px }
svg { display: block; width: 100%; overflow: visible }
svg * { vector-effect: non-scaling-stroke }

.night { fill: #121c28 }
.wanted { fill: var(--line) }
.lit { fill: var(--lamp) }
.unlit { fill: #8c3640 }
.wind { fill: #35826d; color: #7fd6bc }
.blackout { fill: rgb(255 90 100 / 0.3); color: var(--alarm) }
.stored { fill: none; stroke: #3fa7e6; stroke-width: 2.5 }
.now { stroke: white; stroke-width: 2 }

.week rect { shape-rendering: crispEdges }
.week .wanted { fill: #6b7686 }
.week .unlit { fill: var(--alarm) }

.hours {
  display: grid;
  grid-template-columns: repeat(4, 1fr);
  justify-items: start;
  color: var(--muted-foreground);
  font-size: 12px;
  line-height: 20px;
}

.legend { position: absolute; inset: -18px auto auto 0; display: flex; gap: 1em; color: var(--lamp); font-size: 11px }
.legend :first-child { color: var(--water) }

/* On a phone the chart is under its controls, with the legend between them. */
@media (width < 640px) {
  svg { height: 76px }
  .day { margin-top: 14px }
  .week { margin-top: 22px }
}

/* Beside its controls, a chart gives up some of its height to the legend above it. Only a wide day
   has room for the legend beside its hours instead. */
@media (width >= 640px) {
  .week { margin-top: 14px }
  .week svg { height: 66px }

  @container (width < 780px) {
    .day { margin-top: 10px }
    .day svg { height: 66px }
  }

  @container (width >= 780px) {
    .day svg { height: 76px }
    .day .legend { inset: auto 0 2px auto }
  }
}
