.timeline {
  container-type: inline-size;
  display: grid;
  grid-template-columns: 170px minmax(0, 1fr);
  gap: 8px 16px;
  padding: 12px 14px 8px;
  border-radius: 0 0 10px 10px;
  background: var(--panel);
}

.controls { display: grid; gap: 8px; align-content: start }

/* The winds are a second row, right under the chart, and their button may be placed in a corner. */
.week { position: relative; row-gap: 0 }

@media (width >= 640px) {
  .week .controls { grid-row: span 2 }
}

@media (width < 640px) {
  .timeline { grid-template-columns: minmax(0, 1fr) }
  .controls { grid-template-columns: 1fr 1fr; align-items: center }
}
