.reading {
  display: grid;
  margin: 0;
  font-size: 14px;
  font-variant-numeric: tabular-nums;
  line-height: 1.35;
  text-align: center;
}

span { color: var(--muted-foreground); font-size: 13px }

/* A week's forecast may take two lines, and mustn't move a slider from under the pointer when it does. */
.week { align-content: center; height: 56px }

@media (width < 390px) {
  .week, .week span { font-size: 11.5px }
}
