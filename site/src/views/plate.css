.close-up { --pen: 1.5px; display: block; width: 100%; max-width: 30rem; overflow: visible; }
.pointer { color: var(--red-ink); stroke: currentColor; }
.legend { display: flex; flex-wrap: wrap; gap: 0 0.6rem; margin: 0 0 0.5rem; padding: 0; list-style: none; }
.inventory { color: var(--pencil); }
