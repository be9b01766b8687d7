.heading { justify-content: space-between; }
ol { display: grid; gap: 0.45rem; margin: 0; padding: 0; list-style: none; }

li {
  position: relative;
  display: flex;
  flex-wrap: wrap;
  align-items: center;
  gap: 0.15rem 0.5rem;
  padding: 0.4rem 0.6rem;
  border: 1px solid var(--pencil);
  border-radius: var(--freehand);
  background: #f6ecd0;
  line-height: 1.2;
}

li:hover { background: #fff3bd; }
li:has([aria-current="true"]) { border-color: var(--ink); box-shadow: 2px 2px 0 var(--ink); }
li button { --nib: 2; color: inherit; font-size: 1.25rem; }

/* The whole card is the button's target. */
li button::after { content: ""; position: absolute; z-index: 1; inset: 0; }

li p { flex-basis: 100%; color: var(--pencil); font-size: 1rem; }
.kit { display: flex; gap: 0.15rem; margin-left: auto; }
.kit :global(.thumbnail) { --pen: 0.7px; width: 1.5rem; height: 1.5rem; }

@media (max-width: 820px) {
  .modes { order: -2; }
}
