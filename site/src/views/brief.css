.brief {
  display: grid;
  grid-template-columns: minmax(18rem, 2fr) minmax(0, 3fr);
  gap: 0.25rem 1rem;
  margin-bottom: 0.5rem;
  padding: 0.4rem 0.7rem;
  border: 1px solid var(--pencil);
  border-radius: var(--freehand);
  background: #f6ecd0;
  line-height: 1.2;
}

header { display: flex; align-items: center; justify-content: space-between; }
ul { margin: 0; padding: 0; list-style: none; }
.terms li { display: inline; }
.goals { --nib: 1.9; font-size: 1.15rem; }
.goals li { position: relative; padding-left: 1.5rem; }
.instead { --nib: 1.65; font-size: 0.95rem; }
.instead, .waiting { color: var(--red-ink); }

.box {
  position: absolute;
  top: 0.25em;
  left: 0;
  width: 1rem;
  height: 1rem;
  overflow: visible;
  border: 1.5px solid;
  border-radius: 5px 2px 4px 2px;
  fill: none;
  stroke: var(--red-ink);
  stroke-width: 3;
  stroke-linecap: round;
}

.box[data-mark="Ticked"] { stroke: #237a45; }
.readiness { margin-top: 0.15rem; display: grid; color: var(--pencil); }
.readiness p { grid-area: 1 / 1; }
.spacer { visibility: hidden; }

/* It goes above the swim's buttons, so that they can be in sight along with the whole line. */
@media (max-width: 820px) {
  .brief { order: -2; grid-template-columns: minmax(0, 1fr); margin: 0; }
}
