nav { display: flex; flex-wrap: wrap; align-items: center; gap: 0.3rem; }
nav span { margin-inline-end: 0.3rem; }
nav button { border: 1px solid var(--border); border-radius: 1rem; }
nav [aria-pressed="true"] { border-color: var(--primary); background: var(--primary); color: var(--primary-foreground); }

.question {
  margin: 0 0 0.6rem;
  padding: 0 1.25rem;
  border: none;
  border-radius: 0.75rem;
  background: color-mix(in srgb, var(--primary) 13%, transparent);
}

summary { display: flex; align-items: center; gap: 0.5rem; padding-block: 0.55rem; }
summary b { flex: 1; }
summary span { color: var(--primary-text); font-weight: 600; }
.question p { max-width: 50rem; padding-bottom: 0.75rem; }
