.distances { grid-template-rows: auto 1fr auto; }

.histogram { display: flex; min-height: 10rem; }
.column { display: grid; flex: 1; grid-template-rows: 1fr auto; text-align: center; }
.column > span { padding-top: 0.2rem; color: var(--muted-foreground); font-size: 0.85em; }
.track { position: relative; margin-top: 1.5em; border-bottom: 1px solid var(--muted-foreground); }

.bar {
  position: absolute;
  inset: auto 8% 0;
  border-radius: 0.3em 0.3em 0 0;
  background: light-dark(color-mix(in oklab, var(--heat), black 8%), var(--heat));
  transition: height 300ms;
}

.bar b { position: absolute; inset: auto 0 100%; }

.miniature { width: 8.5rem; min-height: 3.9rem; font-size: 0.7rem; line-height: 1.2; }
