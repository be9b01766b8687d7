.is-agnes { --skin: #d5d3e6; }
.is-bjorn { --skin: #a9b9cf; }
.is-clive { --skin: #c3d3cd; }
.is-dot { --skin: #e6dcd2; }
.is-edmund { --skin: #b9bccb; }

.skin { fill: var(--skin); }
.belly { fill: #fff9; }
.ivory { fill: #fff6d9; }
.spiral { stroke-width: 1px; }
.pupil { fill: var(--ink); }
.cheek { fill: #ee8f9d80; }
.birthmark { fill: #1f2c4f55; }

.mottling {
  stroke: #1f2c4f70;
  stroke-width: 3;
  stroke-linecap: round;
}

@media (prefers-reduced-motion: no-preference) {
  .flukes, .flipper { animation: paddle var(--stroke-time, 1.4s) ease-in-out infinite alternate; }
}

@keyframes paddle {
  from { rotate: -11deg; }
  to { rotate: 11deg; }
}
