#stage {
  display: block;
  width: 100%;
  background: var(--ice);
}

.swimming { --stroke-time: 0.25s; }
.water { fill: var(--water); }
.walls { fill: none; stroke-width: 1.8px; }
.ripples { fill: none; stroke: #3a83a8; stroke-width: 1.4; stroke-linecap: round; opacity: 0.6; }
.hatching { fill: none; stroke: var(--ink); stroke-width: 1.1; opacity: 0.45; }
.gauge { color: var(--red-ink); fill: none; stroke: currentColor; stroke-width: 1.6; }
.piece { cursor: grab; }
.crumpled { --pen: 1.1px; }
.noise { pointer-events: none; }
.stranded { color: var(--red-ink); }

@media (max-width: 820px) {
  #stage {
    position: absolute;
    top: 50%;
    left: 50%;
    width: var(--along);
    max-width: none;
    translate: -50% -50%;
    rotate: -90deg;
  }

  #stage, .crumpled { --pen: 0.9px; }
  #stage :global(.caption) { rotate: 90deg; scale: 1.25; }
  #stage .stranded :global(.caption) { rotate: none; }
}
