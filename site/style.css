@import "stet/look";

@palette { color: #22335c }

/* The page is a sheet of graph paper, so it stays light in dark mode. */
:root {
  --paper: #fbf7ea;
  --ink: #1f2c4f;
  --red-ink: #b93226;
  --pencil: #5d6577;
  --highlighter: #ffe36e;
  --margin-width: 12rem;
}

body {
  color: var(--ink);
  background-color: var(--paper);
  background-image:
    linear-gradient(#5b9bb533 1px, transparent 1px),
    linear-gradient(90deg, #5b9bb533 1px, transparent 1px),
    linear-gradient(#5b9bb51c 1px, transparent 1px),
    linear-gradient(90deg, #5b9bb51c 1px, transparent 1px);
  background-size: 75px 75px, 75px 75px, 15px 15px, 15px 15px;
}

h1, h2, p, figure { margin: 0; }

h1 {
  --nib: 2;
  font-size: 2.3rem;
  line-height: 1.2;
}

.sheet {
  display: flex;
  max-width: 112rem;
  min-height: 100dvh;
  margin-inline: auto;
  color: var(--ink);
  background: none;
}

main {
  flex: 1;
  min-width: 0;
  padding: 0.75rem 1.25rem 3rem;
}

main > header {
  display: flex;
  flex-wrap: wrap;
  align-items: baseline;
  gap: 0 1.25rem;
}

main > header p { color: var(--pencil); }
