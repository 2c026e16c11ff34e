.winds {
  display: grid;
  grid-template-columns: repeat(7, minmax(0, 1fr));
  gap: 6px 0;
  margin-top: 2px;
  outline: none;
}

label {
  display: flex;
  flex-wrap: wrap;
  align-items: center;
  gap: 0;
  margin-right: 3px;
  color: var(--muted-foreground);
  font-size: 12px;
  font-weight: 400;
  line-height: 16px;
  cursor: pointer;
}

/* A name keeps room for its mark, so that nothing moves when that appears. */
span { width: 34px }

select {
  width: 46px;
  max-width: 100%;
  height: 24px;
  min-height: 0;
  padding: 0 0 0 6px;
  background-position: right 9px center, right 4px center;
  color: #7fd6bc;
  font-size: 12px;
}

.changed, .changed select { color: var(--lamp); font-weight: 700 }
.changed select { border-color: var(--lamp) }

button { grid-column: 1 / -1; justify-self: end }

/* The page just fits a wide window, so there the button goes beside the legend. */
@media (width >= 1000px) {
  button { position: absolute; top: 1px; right: 0; height: 24px; min-height: 0 }
}

@media (width < 1000px) {
  span { width: 100% }

  /* A phone zooms in on a field whose text is any smaller. */
  select { height: 36px; padding-left: 4px; font-size: 16px }
}

/* There's no room for the arrow beside the figure. */
@media (width < 360px) {
  select { padding: 0; background-image: none; text-align: center }
}
