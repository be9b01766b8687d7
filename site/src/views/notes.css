ol, ul { margin: 0; padding: 0; list-style: none; }
li { margin-bottom: 0.55rem; }
.aside { color: var(--pencil); }
.excuse { display: block; color: var(--red-ink); }
.crossed-out { color: var(--pencil); }
.standing .idea { --nib: 1.9; font-size: 1.4rem; }

.standing .idea :global(.hand) {
  background: linear-gradient(transparent 25%, #ffe36eaa 25%);
  box-decoration-break: clone;
}

.theories li { display: grid; grid-template-columns: minmax(0, 1fr) auto; align-items: start; }
.theories li p { grid-column: 1 / -1; }
.theories li .idea { grid-column: 1; }
.theories .buttons { grid-area: 1 / 2; margin-left: 0.4rem; }
.theories button { min-height: 1.75rem; padding: 0 0.3rem; border-width: 1px; font-size: 0.85rem; }

@media (pointer: coarse) {
  .theories button { min-height: 2.5rem; }
}
