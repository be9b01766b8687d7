.hand { position: relative; }

svg {
  display: inline-block;
  height: 1.273em;
  margin-inline: 0.14em;
  vertical-align: -0.36em;
  overflow: visible;
  fill: none;
  stroke: currentColor;
  stroke-width: var(--nib, 1.65);
  stroke-linecap: round;
  stroke-linejoin: round;
}

.strike {
  stroke: var(--red-ink);
  stroke-width: 1.4;
  stroke-dasharray: 1;
}

@media (prefers-reduced-motion: no-preference) {
  .fresh svg { animation: write 60ms linear calc(var(--index) * 45ms) backwards; }
  .strike { animation: strike 50ms linear calc(var(--index) * 50ms) backwards; }
}

@keyframes write {
  from { clip-path: inset(0 100% 0 0); }
  to { clip-path: inset(0); }
}

@keyframes strike {
  from { stroke-dashoffset: 1; opacity: 0; }
}

.caption {
  fill: none;
  stroke: currentColor;
  stroke-width: 1.8;
  stroke-linecap: round;
  stroke-linejoin: round;
}

.plain-text { fill: transparent; stroke: none; text-anchor: middle; }
.halo { stroke: #fdfcf6; stroke-width: 5; }
