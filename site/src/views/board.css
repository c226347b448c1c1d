/* fitting.css sets the panel's height, and changes some of these sizes on a narrow or a short screen. */
.board {
  border: 1px solid var(--board-line);
  border-radius: 1rem;
  background: var(--board);
  color: white;
  overflow: hidden;
}

header {
  display: flex;
  flex-wrap: wrap;
  align-items: center;
  justify-content: space-between;
  gap: 0.6rem 1rem;
  padding-inline: 1.25rem;
  border-bottom: 1px solid var(--board-line);
}

header :global([role="tablist"]) { border: none; box-shadow: none; }
header :global([role="tab"]) { height: 3.7rem; color: var(--board-muted); font-size: 0.98rem; font-weight: 600; }
header :global([role="tab"][aria-selected="true"]) { color: white; }
.board :global([role="tabpanel"]) { margin: 0; padding: 0 0 0.5rem; }

.commentary {
  display: grid;
  grid-template-columns: minmax(20rem, 1fr) auto;
  grid-auto-rows: max-content;
  gap: 0 1rem;
  padding: 0.9rem 1.25rem 0;
}
