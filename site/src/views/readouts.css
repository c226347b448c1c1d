/* fitting.css changes some of these sizes on a narrow or a short screen. */
.fullness { display: grid; gap: 0.3rem; color: var(--board-muted); font-size: 0.8rem; line-height: 1.2; }

/* The name goes beside the rest, so that the buttons below stay still when it appears. */
.fullness:has(strong) { position: relative; padding-inline-start: 2.8rem; }
.fullness strong { position: absolute; align-self: center; width: min-content; color: var(--board-accent); }

.fullness b { color: white; }
.fullness ul { display: flex; gap: 0.8rem; margin: 0; padding: 0; list-style: none; }
.fullness li { display: flex; align-items: center; gap: 0.3rem; margin: 0; }
.gauge { position: relative; display: flex; height: 7px; border-radius: 3px; background: var(--board-line); }
.filled { height: 100%; border-radius: 3px; background: var(--board-accent); transition: width 300ms; }
.limit { position: absolute; top: -2px; width: 2px; height: 11px; background: white; }
.swatch { width: 0.7rem; height: 0.7rem; border-radius: 2px; }
.vacant { background: var(--board-line); }

/* Markers fill the gauge from its far end, so that they don't seem to count toward the limit. */
.hatched {
  margin-inline-start: auto;
  background: repeating-linear-gradient(120deg, var(--board-muted) 0 2px, var(--board) 2px 4px);
  transition: width 300ms;
}

.hash-strip {
  display: flex;
  flex-wrap: wrap;
  align-items: center;
  place-content: start end;
  gap: 0.2rem 0.6rem;
}

.hash-strip b { font: 700 1.1rem/1.3 var(--font-mono); }
.hash-strip small { color: var(--board-muted); font-size: 0.7rem; }
.letters { display: flex; flex-wrap: wrap; justify-content: center; gap: 2px; }
.working { display: flex; align-items: center; gap: 0.6rem; }
.letter, .term { display: grid; justify-items: center; }
.result b { color: var(--board-accent); }

.letter {
  min-width: 1.7rem;
  padding: 0.15rem 0.2rem;
  border-radius: 0.35rem;
  background: var(--board-cell);
  animation: light-up 600ms;
}

.arrow {
  position: relative;
  margin-bottom: 1.1rem;
  padding-inline: 0.3rem 0.7rem;
  border-bottom: 1px solid;
  color: var(--board-muted);
  font-size: 0.75rem;
}

.arrow::after {
  content: "";
  position: absolute;
  right: 1px;
  bottom: -4px;
  width: 7px;
  height: 7px;
  border: solid;
  border-width: 1px 1px 0 0;
  rotate: 45deg;
}

/* It has room for the longest remark, so that the drawing below it stays still. */
.narration { min-height: 5.9rem; }
.narration h2 { font-size: 1.2rem; }
.narration p { margin-top: 0.15rem; color: #d3daf5; font-size: 0.95rem; }

@keyframes light-up { 30% { background: var(--board-accent); } }
