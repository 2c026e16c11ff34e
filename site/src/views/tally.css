/* It's above the map, since a hand that's drawing hides what's below. */
.tally {
  display: none;
  justify-content: space-between;
  align-items: baseline;
  margin: 0;
  padding: 4px 14px;
  background: var(--panel);
  color: var(--muted-foreground);
  font-size: 13.5px;
  font-variant-numeric: tabular-nums;
  white-space: nowrap;
}

strong { color: var(--lamp); font-size: 17px }
.over strong { color: var(--alarm) }
b { color: var(--foreground) }

@media (width < 1000px) {
  .tally { display: flex }
}

@media (width < 640px) {
  .tally { padding-inline: 10px }
}
