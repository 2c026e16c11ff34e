/* If a name, a ring, the key or the scale changes size here, change layout/sizes.stet to match. */
.labels {
  position: absolute;
  inset: 0;
  color: #1d2733;
  font-size: clamp(9px, 1.35cqw, 14px);
  line-height: 1.5;
  white-space: nowrap;
  pointer-events: none;
}

.pin, .pin > span, .tag, .key, .scale { position: absolute }

.place {
  translate: -50% 0.5em;
  padding: 0 0.5em;
  border-radius: 1em;
  background: rgb(251 248 238 / 0.75);
  font: italic 600 1.08em/1.4 var(--font-heading);
}

.tag {
  display: grid;
  place-content: center;
  border-radius: 0.35em;
  background: rgb(20 30 42 / 0.82);
  color: white;
  font-weight: 600;
}

.tag.hint { background: var(--lamp); color: #2a1f00 }
.tag.outlet { background: var(--outlet); color: #2a1200 }

/* A pulse at the edge of the map would reach past a phone's margin, and make the page scroll. */
.cropped { position: absolute; inset: 0; overflow: hidden }

.pulse {
  inset: -1.8em;
  border: 2px solid var(--outlet);
  border-radius: 50%;
}

@media (prefers-reduced-motion: no-preference) {
  .pulse { animation: pulse 1.6s ease-out infinite }
}

@keyframes pulse {
  from { scale: 0.3 }
  to { opacity: 0 }
}

.key {
  bottom: 0.6em;
  left: 0.6em;
  display: flex;
  gap: 0.4em;
  align-items: center;
  padding: 0.1em 0.6em;
  border-radius: 0.35em;
  background: rgb(251 248 238 / 0.75);
}

.ring {
  width: 1em;
  height: 1em;
  border: 0.3em solid #ff7a1a;
  border-radius: 50%;
  box-shadow: 0 0 0 1.5px white;
}

.pin > .ring { translate: -50% -50% }
.ring.pond { scale: 0.6 }

.ground { margin-left: 0.8em }

.scale {
  right: 1em;
  bottom: 0.8em;
  /* A kilometer is 20 of the map's 144 cells. */
  width: calc(100% * 20 / 144);
  border-bottom: 2px solid;
  background: rgb(251 248 238 / 0.45);
  text-align: center;
}

.sight { inset: -0.7em; border: 2px solid white; outline: 2px solid #1d2733 }
