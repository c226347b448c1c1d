.collider { display: grid; gap: 0.5rem; font-size: 0.85rem; }
ul { display: flex; flex-wrap: wrap; gap: 0.3rem; margin: 0; padding: 0; list-style: none; }

li {
  margin: 0;
  padding: 0.25rem 0.55rem;
  border-radius: 0.4rem;
  background: #f5dc6e;
  color: var(--board);
  font: 700 0.85rem var(--font-mono);
}
