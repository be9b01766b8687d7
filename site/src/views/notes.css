ol, ul { margin: 0; padding: 0; list-style: none; }
li { margin-bottom: 0.55rem; }
.aside { color: var(--pencil); }
.excuse { display: block; color: var(--red-ink); }
