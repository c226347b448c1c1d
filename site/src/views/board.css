/* The panel is no taller than the screen, down to the least height that its layout needs. */
.board {
  display: flex;
  flex-direction: column;
  max-height: max(100svh, 390px);
  border: 1px solid var(--board-line);
  border-radius: 1rem;
  background: var(--board);
  color: white;
  overflow: hidden;
}

header {
  display: flex;
  flex-wrap: wrap;
  align-items: center;
  justify-content: space-between;
  gap: 0.6rem 1rem;
  padding-inline: 1.25rem;
  border-bottom: 1px solid var(--board-line);
}

header :global([role="tablist"]) { border: none; box-shadow: none; }
header :global([role="tab"]) { height: 3.7rem; color: var(--board-muted); font-size: 0.98rem; font-weight: 600; }
header :global([role="tab"][aria-selected="true"]) { color: white; }

/* The drawing gets what's left, but always enough for a slot and a word above it at any scale.
   If that doesn't leave room for the worked hash, the commentary scrolls. */
.board :global([role="tabpanel"]) {
  display: grid;
  grid-template: auto minmax(0, max-content) minmax(min(11.5rem, 30vw, 32svh), 1fr) / minmax(0, 1fr);
  min-height: 0;
  margin: 0;
  padding: 0 0 0.5rem;
}

.commentary {
  display: grid;
  grid-template-columns: minmax(20rem, 1fr) auto;
  grid-auto-rows: max-content;
  gap: 0 1rem;
  padding: 0.9rem 1.25rem 0;
  overflow-y: auto;
  scrollbar-width: thin;
}

@media (max-height: 640px) {
  header { row-gap: 0.4rem; }
  header :global([role="tab"]) { height: 3.4rem; }
  .commentary { padding-top: 0.5rem; }
}

@media (max-width: 700px) {
  .board { max-height: max(100svh, 568px); }
  .commentary { grid-template-columns: 1fr; padding-inline: 0.75rem; padding-bottom: 0.3rem; }
  header { display: grid; justify-content: stretch; padding: 0 0.75rem 0.75rem; }
  header :global([role="tab"]) { height: 3.1rem; }
}
