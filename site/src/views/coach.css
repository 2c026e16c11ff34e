/* Its height is fixed, or new advice would move the map in the middle of a drag. */
.coach {
  --tone: var(--water);
  display: flex;
  gap: 12px;
  align-items: center;
  height: 60px;
  /* Nor may the browser scroll the page to follow its words, which move as their lines change. */
  overflow-anchor: none;
  padding: 0 14px;
  border-radius: 10px 10px 0 0;
  background: color-mix(in srgb, var(--tone) 15%, var(--panel));
}

.tone-good { --tone: var(--lamp) }
.tone-bad { --tone: var(--alarm) }

.sign { display: flex; color: var(--tone); font-size: 20px }
p { display: grid; flex: 1; margin: 0; font-size: 13.5px; line-height: 1.25 }
strong { color: var(--tone); font-size: 15.5px }

@media (width < 640px) {
  .coach { height: 104px; padding: 0 10px }
  strong { font-size: 14px }
  .sign { display: none }
}

@media (width < 390px) {
  .week p, .week strong { font-size: 12px; line-height: 1.2 }
}
