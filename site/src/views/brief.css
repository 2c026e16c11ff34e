.brief {
  display: grid;
  gap: 8px;
  padding: 12px 14px 14px;
  border-radius: 10px;
  background: var(--panel);
}

h2 { margin: 0; font: 600 21px/1.2 var(--font-heading) }
p { margin: 0; color: var(--muted-foreground); font-size: 13px; line-height: 1.4 }

.total { display: grid; grid-template-columns: 1fr auto; gap: 2px; align-items: baseline }
.total strong { color: var(--primary); font-size: 20px; font-variant-numeric: tabular-nums }
.total.over { --primary: var(--alarm); --primary-text: var(--alarm) }
progress { grid-column: 1 / -1; width: 100% }
progress::-webkit-progress-value { background: var(--primary) }
progress::-moz-progress-bar { background: var(--primary) }

ul { margin: 0; padding: 0; font-size: 13.5px; list-style: none }
li { display: flex; gap: 8px; align-items: center; margin: 0 }
li span { font-size: 17px; line-height: 1.25 }
.met { color: var(--lamp) }

/* Its height is fixed, or the button would move a slider from under the pointer as it appears. */
.best { display: flex; justify-content: space-between; align-items: center; height: 28px }
small { color: var(--muted-foreground) }

/* On a narrow screen the sliders come first, to be near the map. */
@media (width < 1000px) {
  .brief { order: 1 }
}
