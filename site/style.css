@import "stet/look";

@palette { color: #22335c }

/* The page is a sheet of graph paper, so it stays light in dark mode. */
:root {
  --paper: #fbf7ea;
  --ink: #1f2c4f;
  --red-ink: #b93226;
  --pencil: #5d6577;
  --highlighter: #ffe36e;
  --ice: #ffffff8c;
  --water: #62b4d96b;
  --freehand: 14px 5px 12px 4px / 5px 12px 4px 14px;
  --margin-width: 12rem;
}

body {
  color: var(--ink);
  background-color: var(--paper);
  background-image:
    linear-gradient(#5b9bb533 1px, transparent 1px),
    linear-gradient(90deg, #5b9bb533 1px, transparent 1px),
    linear-gradient(#5b9bb51c 1px, transparent 1px),
    linear-gradient(90deg, #5b9bb51c 1px, transparent 1px);
  background-size: 75px 75px, 75px 75px, 15px 15px, 15px 15px;
}

h1, h2, p, figure { margin: 0; }

h1 {
  --nib: 2;
  font-size: 2.3rem;
  line-height: 1.2;
}

h2 {
  --nib: 2;
  font-size: 1.4rem;
}

.sheet {
  display: flex;
  max-width: 112rem;
  min-height: 100dvh;
  margin-inline: auto;
  color: var(--ink);
  background: none;
}

main {
  flex: 1;
  min-width: 0;
  padding: 0.75rem 1.25rem 3rem;
}

main > header {
  display: flex;
  flex-wrap: wrap;
  align-items: center;
  gap: 0 1.25rem;
}

main > header p { flex: 1 1 0; color: var(--pencil); line-height: 1; }
main > header .eureka { color: var(--red-ink); font-size: clamp(1rem, 1.7vw, 1.4rem); }

/* Everything is drawn with one pen, however it's scaled. */
.inked {
  stroke: var(--ink);
  stroke-width: var(--pen, 1.4px);
  stroke-linecap: round;
  stroke-linejoin: round;
  vector-effect: non-scaling-stroke;
}

.thumbnail { overflow: visible; }

.toolbar, .buttons {
  display: flex;
  flex-wrap: wrap;
  align-items: center;
  gap: 0.5rem;
}

.toolbar {
  justify-content: space-between;
  margin-block: 0.5rem 0.7rem;
}

.buttons button {
  height: auto;
  padding: 0.3rem 0.6rem;
  border: 1.5px solid;
  border-radius: var(--freehand);
  color: var(--ink);
  background: var(--paper);
  box-shadow: none;
  font-size: 1.05rem;
}

/* A press on words that are redrawn before it ends would be lost, so the button itself takes it. */
.buttons button > * { pointer-events: none; }

.buttons button:enabled:hover { background: #fff3bd; }

.buttons button.go {
  --nib: 2;
  min-width: 11.5rem;
  background: var(--highlighter);
  box-shadow: 2px 2px 0 var(--ink);
  font-size: 1.35rem;
}

/* These are the parts of the picture's length that the five narwhals don't take up. */
.picture {
  --behind-line: 1.1%;
  --ahead-of-line: 10.2%;
  position: relative;
  user-select: none;
}

.frame {
  position: relative;
  overflow: hidden;
  border: 1.5px solid;
  border-radius: var(--freehand);
}

/* A tip lies over the next things in the margin, which can still be picked up through it. */
.floating-panel { pointer-events: none; }

.toast, [role="tooltip"] {
  border: 1.5px solid;
  border-radius: var(--freehand);
  color: var(--ink);
  background: #fff3bd;
  font: italic 0.95rem Georgia, serif;
}

dialog {
  width: 36rem;
  padding: 0.9rem;
  border: 1.5px solid;
  border-radius: var(--freehand);
  color: var(--ink);
  background: var(--paper);
}

.notes {
  display: grid;
  grid-template-columns: repeat(auto-fit, minmax(17rem, 1fr));
  gap: 1.25rem 1.75rem;
  margin-top: 0.8rem;
  font-size: 1.1rem;
  line-height: 1.25;
}

.notes h2 {
  width: fit-content;
  margin-bottom: 0.4rem;
  border-bottom: 1.5px solid;
  border-radius: 0 0 60% 10% / 0 0 4px 2px;
  line-height: 1.15;
}

/* The picture is turned on end, and the lesser controls move below it. */
@media (max-width: 820px) {
  html { scroll-padding-bottom: 6rem; }
  h1 { font-size: 1.9rem; }
  main { display: flex; flex-direction: column; gap: 0.6rem; padding: 0.5rem 0.6rem 7rem; }
  main > header p { flex-basis: 100%; }
  .toolbar { display: contents; }
  main > header { order: -3; }
  .toolbar > :first-child, .picture { order: -1; }
  .buttons { gap: 0.35rem; }
  .buttons button { flex: auto; padding-inline: 0.3rem; font-size: 0.95rem; }
  .buttons button.go { min-width: 9rem; font-size: 1.15rem; }

  .picture {
    --across: min(50vw, 17rem);
    --along: calc(var(--across) * 1420 / 468);
    --behind-line: calc(var(--along) * 0.011);
    --ahead-of-line: calc(var(--along) * 0.102);
    display: grid;
    grid-template: var(--along) / var(--across) minmax(0, 17rem);
    justify-content: center;
    gap: 0.5rem;
  }

  .notes > div { display: contents; }
  .notes .theories { order: -1; }
  .notes .checklist { order: 1; }
  .toasts { --toasts-inset: auto 1rem 6.5rem auto; }
}
