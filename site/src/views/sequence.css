header button { padding-inline: 0.4rem; }

#operations { max-height: 17.8rem; margin-inline: -0.4rem; overflow-y: auto; scrollbar-width: thin; }
#operations p { padding-inline: 0.4rem; }
ol { margin: 0; padding: 0; list-style: none; }

li { display: flex; align-items: center; margin: 0; border-radius: 0.4rem; }
li:hover { background: var(--muted); }
li.current { background: color-mix(in srgb, var(--primary) 16%, transparent); }
li.current .operand { font-weight: 700; }
li.ahead .operand { color: var(--muted-foreground); }

.operation {
  display: flex;
  flex: 1;
  justify-content: start;
  align-items: baseline;
  gap: 0.6rem;
  padding: 0.25rem 0.4rem;
  font-family: var(--font-mono);
  outline-offset: -2px;
}

.position { min-width: 1.4rem; color: var(--muted-foreground); font-size: 0.75rem; text-align: end; }
.verb { min-width: 6ch; }
.verb-add { color: light-dark(#0b6e4f, #6fe0b8); }
.verb-find { color: light-dark(#2748c9, #7cc8ff); }
.verb-remove { color: light-dark(#b3301a, #ff8672); }

@media (hover: hover) {
  li:not(:hover, :focus-within) .icon { opacity: 0; }
}
