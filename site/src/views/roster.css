.roster { margin: 0.4rem var(--ahead-of-line) 0 var(--behind-line); }
.roster :global(ul) { display: grid; grid-template-columns: repeat(5, minmax(0, 1fr)); gap: 0.5rem; }

.roster :global(li) {
  align-items: start;
  gap: 0;
  padding: 0.25rem 0.2rem 0.25rem 0.5rem;
  border: 1px solid var(--pencil);
  border-radius: var(--freehand);
  color: inherit;
  background: #f6ecd0;
}

.name-card { display: grid; flex: 1; min-width: 0; text-align: left; }
strong { --nib: 2.1; font-size: 1.25rem; line-height: 1.2; }
.bare, .load { min-height: 1.5rem; margin-right: -1.6rem; color: var(--pencil); }
.load { display: flex; flex-wrap: wrap; gap: 0.15rem; }
.load :global(.thumbnail) { --pen: 0.7px; display: block; width: 1.5rem; height: 1.5rem; }

@media (max-width: 820px) {
  .roster { grid-area: 1 / 2; margin: var(--ahead-of-line) 0 var(--behind-line); }
  .roster :global(ul) { grid-template: repeat(5, minmax(0, 1fr)) / minmax(0, 1fr); height: 100%; }

  /* A card has to stay beside its narwhal, so it can't grow. What's on it shrinks instead. */
  .name-card { grid-template-rows: auto minmax(0, 1fr); align-self: stretch; }

  .load {
    display: grid;
    grid-template-columns: repeat(var(--columns, 4), minmax(0, 1.8rem));
    grid-auto-rows: minmax(0, 1.8rem);
  }

  .crowded { --columns: 6; gap: 1px; }
  .load :global(.thumbnail) { width: 100%; height: 100%; }
}
