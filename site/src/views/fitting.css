.stage {
  --room: max(26rem, 100dvh - 21rem);

  display: grid;
  align-content: safe center;
  max-height: var(--room);
  overflow-y: auto;
  scrollbar-width: thin;
}

/* A tall drawing shrinks to fit for as long as it can be read, and then scrolls. */
svg {
  display: block;
  width: 100%;
  max-height: max(var(--room), var(--least-height));
  font-family: var(--font-mono);
}

@media (max-height: 640px) {
  svg { max-height: max(100svh - 13rem, var(--least-height)); }
}
