/* fitting.css changes some of these sizes on a narrow or a short screen. */
.transport {
  display: grid;
  grid-template-columns: 1fr auto 1fr;
  align-items: center;
  gap: 0.5rem 1.25rem;
  padding: 0.55rem 1.25rem;
  border-bottom: 1px solid var(--board-line);
}

.scrubber {
  container-type: inline-size;
  display: flex;
  flex-wrap: wrap;
  align-items: center;
  gap: 0 0.4rem;
  color: var(--board-muted);
  font-size: 0.8rem;
  font-weight: 400;
}

.scrubber span { flex: none; min-width: 5.2rem; }
.scrubber input { flex: 1; width: 0; max-width: 10rem; accent-color: var(--board-accent); }

/* The step's number goes above the slider, where it would leave too little room beside it. */
@container (max-width: 10.5rem) {
  .scrubber span { width: 100%; line-height: 1.2; }
}

.buttons { display: flex; justify-content: center; gap: 0.35rem; }
.icon { border-color: var(--board-line); background: var(--board-cell); }
.icon:enabled:hover { background: var(--board-line); }
.play { min-width: 6.2rem; border: none; background: var(--board-accent); color: var(--board); font-weight: 700; }
.play:enabled:hover { background: white; }

.speeds { display: flex; justify-content: end; }
.speeds button { color: var(--board-muted); }
.speeds [aria-pressed="true"] { background: var(--board-line); color: white; }
