@import "stet/look";

@palette { color: #3f5bd9 }

:root {
  --font-mono: ui-monospace, "SF Mono", Menlo, Consolas, "DejaVu Sans Mono", monospace;

  /* The board is dark in both themes, so that a word's color always means the same. */
  --board: #121830;
  --board-cell: #1d2547;
  --board-line: #364170;
  --board-muted: #a3aed6;
  --board-accent: #7cc8ff;
}

/* A word gets hotter the farther it sits from home. */
.heat-0 { --heat: #6fe0b8; }
.heat-1 { --heat: #f5dc6e; }
.heat-2 { --heat: #ffb05c; }
.heat-3 { --heat: #ff8672; }
.heat-4 { --heat: #f582c9; }

html, body { background: light-dark(#f3f4f9, #090c18); }

h1, h2, p { margin: 0; }

.page { max-width: 86rem; margin-inline: auto; padding: 1rem 1.5rem 3rem; }

.masthead { display: flex; flex-wrap: wrap; align-items: center; gap: 0.5rem 1rem; }
.masthead h1 { min-width: 19rem; font-size: 1.5rem; letter-spacing: -0.02em; }
.masthead nav { flex: 1; }
.share { margin-inline-start: auto; }

.workbench {
  display: grid;
  grid-template: "sidebar board" auto "sidebar details" 1fr / 19rem minmax(0, 1fr);
  align-items: start;
  gap: 1rem;
  margin-top: 0.8rem;
}

.showpiece { grid-area: board; }

/* In a short window it scrolls on until the settings at its foot are in view. */
.sidebar { grid-area: sidebar; position: sticky; top: min(1rem, 100dvh - 49rem); display: grid; gap: 1rem; }

.details {
  grid-area: details;
  display: grid;
  grid-template-columns: minmax(0, 2fr) minmax(0, 3fr);
  gap: 1rem;
}

.comparison { grid-column: 1 / -1; }
.comparison > header { column-gap: 1rem; }

.panel {
  display: grid;
  grid-template-columns: minmax(0, 1fr);
  align-content: start;
  gap: 0.6rem;
  padding: 0.9rem 1rem;
  border: 1px solid var(--border);
  border-radius: 1rem;
  background: light-dark(white, #11152a);
}

.panel > header { display: flex; flex-wrap: wrap; align-items: center; min-height: 1.75rem; }
.panel h2 { margin-inline-end: auto; font-size: 1rem; font-weight: 700; }

@media (max-width: 1060px) {
  .page { padding-inline: 0.75rem; }
  .masthead h1 { min-width: 0; }
  .masthead nav { flex: none; order: 1; width: 100%; }
  .workbench { grid-template: "board" "sidebar" "details" / minmax(0, 1fr); }
  .sidebar { position: static; grid-template-columns: repeat(auto-fit, minmax(min(21rem, 100%), 1fr)); }
  .sidebar > [aria-label="Sequence"] { grid-row: span 2; }
}

@media (max-width: 800px) {
  .details { grid-template-columns: minmax(0, 1fr); }
}
