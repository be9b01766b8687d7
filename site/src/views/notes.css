ol, ul { margin: 0; padding: 0; list-style: none; }
li { margin-bottom: 0.55rem; }
.aside { color: var(--pencil); }
.excuse { display: block; color: var(--red-ink); }
.crossed-out { color: var(--pencil); }
.standing .idea { --nib: 1.9; font-size: 1.4rem; }

.standing .idea :global(.hand) {
  background: linear-gradient(transparent 25%, #ffe36eaa 25%);
  box-decoration-break: clone;
}
