@import "stet/look";

@palette { color: #ffd166; gray: cool }

:root {
  --font-heading: "Iowan Old Style", "Palatino Linotype", Palatino, Georgia, "Liberation Serif", serif;
  --night: #0e1620;
  --panel: #18232f;
  --line: #2b3a4a;
  --lamp: #ffd166;
  --water: #7cc8ee;
  --outlet: #ff8f3d;
  --alarm: #ff8585;
}

/* A scrollbar that came and went with the cards would move the map in the middle of a drag. */
:root:not(:has(:modal)) { overflow-y: scroll }

body { background: var(--night) }

/* The map is as wide as it can be while all of the page still fits in the window. */
.page {
  display: grid;
  grid-template-columns: minmax(0, max(700px, (100dvh - 250px) * 1.5)) 340px;
  gap: 0 16px;
  place-content: start center;
  min-height: 100dvh;
  background: var(--night);
  padding: 0 16px 12px;
}

.page > header {
  grid-column: 1 / -1;
  display: flex;
  flex-wrap: wrap;
  gap: 4px 8px;
  align-items: center;
  min-height: 60px;
}

.page > aside { display: grid; gap: 10px; align-content: start }

h1 { margin: 0 auto 0 0; font-size: 26px; font-weight: 600 }
h1 em { color: var(--water); font-weight: 400 }

@media (width < 1000px) {
  .page { grid-template-columns: minmax(0, 1fr); gap: 10px; padding: 8px }
}
