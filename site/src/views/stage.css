.cell, .token, .focus { transition: translate var(--glide, 400ms) cubic-bezier(0.3, 0, 0.2, 1); }
.cells, .token, .focus { animation: appear var(--glide, 400ms); }

.caption { fill: var(--board-muted); font: 600 13px var(--font-sans); }

.cell > rect { fill: var(--board-cell); stroke: var(--board-line); }
.cell.old > rect { fill: none; stroke-dasharray: 4 4; }
.cell.home > rect { stroke: var(--board-accent); stroke-width: 2; }
.index { fill: var(--board-muted); font-size: 13px; }
.home .index, .home-tag { fill: var(--board-accent); font-weight: 700; }
.home-tag { font-size: 12px; text-anchor: end; }

.marker rect { fill: var(--board); stroke: var(--board-muted); stroke-dasharray: 3 3; }
.marker text { fill: var(--board-muted); font-size: 13px; text-anchor: middle; }

.token > rect, .pointer { fill: var(--heat); transition: fill var(--glide, 400ms); }
.token.in-hand { --heat: white; }
.word { fill: var(--board); font-weight: 700; text-anchor: middle; }
.link { fill: none; stroke: var(--board-muted); stroke-width: 1.5; }
.distance rect { fill: var(--board); stroke: var(--heat); }
.distance text { fill: var(--heat); font-size: 11px; font-weight: 700; text-anchor: middle; }

.focus rect { fill: none; stroke: white; stroke-width: 2; }

.hop {
  fill: none;
  stroke: var(--board-accent);
  stroke-width: 2;
  stroke-linecap: round;
  stroke-linejoin: round;
  animation: appear var(--glide, 400ms);
}

@keyframes appear { from { opacity: 0; } }

@media (prefers-reduced-motion: reduce) {
  .cell, .token, .focus { transition: none; }
}
