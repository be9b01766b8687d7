.survey { display: flex; align-items: center; gap: 0.75rem; margin-bottom: 0.5rem; }
.buttons { flex: 0 0 8.6rem; gap: 0.2rem; }
.buttons button { flex: 1; min-height: 0; padding-block: 0.1rem; }
label { display: flex; align-items: center; gap: 0.2rem; color: inherit; font-size: 1.05rem; white-space: nowrap; }

label input {
  width: 3.4rem;
  min-height: 0;
  height: 1.7rem;
  padding: 0;
  border: 0;
  border-bottom: 1.5px dotted;
  border-radius: 0;
  color: var(--red-ink);
  background: none;
  box-shadow: none;
  font: bold 1.1rem "Courier New", monospace;
  text-align: center;
}

.map { position: relative; flex: 1; container-type: inline-size; }
.map:has(:focus-visible) { outline: 2px solid; outline-offset: 2px; }
.map svg { --pen: 1px; display: block; width: 100%; }
.water { fill: var(--water); }
.gap { color: var(--red-ink); }
.window { fill: #ffe36e40; stroke-dasharray: 5 3; }
.swimmer { fill: var(--ink); }

/* The slider is invisible. */
.map input {
  position: absolute;
  inset: 0;
  width: 100%;
  height: 100%;
  margin: 0;
  appearance: none;
  opacity: 0;
  cursor: ew-resize;
  touch-action: pan-y;
}

/* Its thumb lies exactly over the dashed window, which is 1420 cm by 330, on a map of 4684 cm.
   Those are 30.3% and 7% of the map's length, as ink/chart.stet gives it. */
.map input::-webkit-slider-thumb { width: 30.3cqw; height: 7cqw; appearance: none; }
.map input::-moz-range-thumb { width: 30.3cqw; height: 7cqw; }

@media (max-width: 820px) {
  .survey { flex-direction: column; align-items: stretch; }
  .buttons { flex: none; gap: 1rem; }
}
