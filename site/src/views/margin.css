aside {
  flex: none;
  width: var(--margin-width);
  padding: 1.4rem 0.4rem 1rem;
  border-right: 4px double #d9534a99;
}

h2 { text-align: center; }

.shelves {
  display: grid;
  grid-template-columns: 1fr 1fr;
  margin-top: 0.5rem;
}

.shelf {
  position: relative;
  display: flex;
  flex-direction: column;
  align-items: center;
  gap: 0.15rem;
  height: 5.5rem;
  padding: 0.3rem 0 0;
  border-radius: var(--freehand);
  color: inherit;
  font-size: 0.9rem;
  line-height: 0.9;
  text-align: center;
  white-space: normal;
  cursor: grab;
  user-select: none;
}

.shelf :global(.thumbnail) { flex: none; width: 4.5rem; height: 3rem; transition: 0.15s; }
.shelf :global(.hand svg) { margin-block: -0.2em; }
.shelf:hover :global(.thumbnail) { rotate: -6deg; scale: 1.1; }
.shelf[aria-pressed="true"] { background: var(--highlighter); }
.in-use :global(.thumbnail) { opacity: 0.25; }

.wearer {
  --nib: 2;
  position: absolute;
  top: 1.3rem;
  color: var(--red-ink);
  rotate: -10deg;
}

.lanes {
  position: absolute;
  inset: 0 var(--ahead-of-line) 0 var(--behind-line);
  display: flex;
  flex-direction: row-reverse;
  pointer-events: none;
}

.lane { display: grid; flex: 1 1 0; min-width: 0; padding: 0.4rem 0.2rem 0; }

.lane button {
  display: flex;
  align-items: start;
  justify-content: center;
  padding-top: 0.4rem;
  border: 2px dashed var(--pencil);
  border-radius: var(--freehand);
  color: inherit;
  font-size: 1.2rem;
  pointer-events: auto;
}

.lane button:is(.aimed, :hover) { border-color: var(--ink); background: #ffe36e55; }

/* It goes ahead of the leader, where there's no lane. */
.take-off { position: absolute; top: 0.4rem; right: 0.2rem; width: calc(var(--ahead-of-line) - 0.2rem); }
.take-off button { flex: 1; padding-inline: 0; line-height: 1.1; white-space: normal; }

.dragged {
  position: fixed;
  z-index: 10;
  translate: -50% -50%;
  rotate: -8deg;
  filter: drop-shadow(3px 5px 2px #1f2c4f44);
  pointer-events: none;
}

.dragged :global(.thumbnail) { width: 6.5rem; max-width: none; height: 4.5rem; }

@media (max-width: 820px) {
  aside {
    position: fixed;
    z-index: 5;
    inset: auto 0 0;
    width: auto;
    padding: 0;
    border-top: 4px double #d9534a99;
    border-right: 0;
    background: var(--paper);
  }

  h2 { display: none; }
  .shelves { display: flex; margin: 0; overflow-x: auto; }
  .shelf { flex: 0 0 4.45rem; height: 4.6rem; font-size: 0.8rem; }
  .shelf :global(.thumbnail) { width: 3.6rem; height: 2.4rem; }
  .lanes { inset: var(--ahead-of-line) 0 var(--behind-line); flex-direction: column; }
  .lane { padding: 0.1rem 0; }
  .lane button { align-items: end; justify-content: end; padding: 0.5rem; }
  .take-off { position: sticky; grid-area: 1 / 2; align-self: start; width: auto; }
}
