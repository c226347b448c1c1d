.transport {
  display: grid;
  grid-template-columns: 1fr auto 1fr;
  align-items: center;
  gap: 0.5rem 1.25rem;
  padding: 0.55rem 1.25rem;
  border-bottom: 1px solid var(--board-line);
}

.scrubber {
  display: flex;
  align-items: center;
  gap: 0.4rem;
  color: var(--board-muted);
  font-size: 0.8rem;
  font-weight: 400;
}

.scrubber span { flex: none; min-width: 5.2rem; }
.scrubber input { width: 100%; min-width: 0; max-width: 10rem; accent-color: var(--board-accent); }

.buttons { display: flex; justify-content: center; gap: 0.35rem; }
.icon { border-color: var(--board-line); background: var(--board-cell); }
.icon:enabled:hover { background: var(--board-line); }
.play { min-width: 6.2rem; border: none; background: var(--board-accent); color: var(--board); font-weight: 700; }
.play:enabled:hover { background: white; }

.speeds { display: flex; justify-content: end; }
.speeds button { color: var(--board-muted); }
.speeds [aria-pressed="true"] { background: var(--board-line); color: white; }

@media (max-width: 700px) {
  .transport { grid-template-columns: 1fr auto; column-gap: 0.5rem; padding-inline: 0.75rem; }
  .buttons { grid-area: 1 / 1 / 2 / 3; }
}
