.checklist { margin-top: 1.25rem; }
ul { margin: 0; padding: 0; list-style: none; }
li { display: flex; align-items: center; gap: 0.5rem; min-height: 1.9rem; color: var(--pencil); }
.seen { color: inherit; }
li :global(.thumbnail) { --pen: 0.8px; flex: none; width: 1.6rem; height: 1.6rem; }
.blank { width: 1rem; height: 1rem; margin: 0.3rem; border: 1.5px solid; border-radius: 5px 2px 4px 2px; }
