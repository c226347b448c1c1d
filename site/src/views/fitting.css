/* How the table's panel fits the screen. This sheet has all that settles the drawing's height, and
   all that changes in the panel on a narrow or a short screen. Most of those parts are drawn by other
   files, whose own sheets give their usual sizes.

   Three limits bear on the drawing, from the outside in:
   1. The panel is no taller than the screen. The tabs, the buttons and the commentary take what they
      need, and the drawing's box gets the rest.
   2. The box is no taller than --tallest-box, and no shorter than --shortest-box.
   3. A drawing that's taller than --shrink-to shrinks, but not below the --least-height that
      fitting.stet gives it. What's still too tall for the box scrolls. */
:global(.board) {
  /* This is a phone held sideways, the shortest screen that README.md promises to fit. On a shorter
     one the panel keeps this height, and runs off the screen. */
  --shortest-screen: 390px;

  /* A step has to show a slot and the word above it. Without chains that's 120 of the drawing's units,
     by `Picture.band_of_action`. Each of these three covers that by itself, so the least will do:
     - 11.5rem, at the largest scale, which is four slots across a window just too narrow for eight;
     - 30vw, since the drawing is at least 464 units wide;
     - 32svh, on the shortest screens that are promised, narrow or wide. */
  --shortest-box: min(11.5rem, 30vw, 32svh);

  /* In a large window the masthead, a lesson's question and the rest of the panel take 21rem. In a
     smaller one the box may still have 26rem, if the panel has that to spare. `roomy_window` in
     fitting.stet has the sum of the two, so change it with them. */
  --tallest-box: max(26rem, 100dvh - 21rem);
  --shrink-to: var(--tallest-box);

  display: flex;
  flex-direction: column;
  max-height: max(100svh, var(--shortest-screen));
}

/* The rows are the buttons, the commentary and the drawing's box. */
:global(.board [role="tabpanel"]) {
  display: grid;
  grid-template: auto minmax(0, max-content) minmax(var(--shortest-box), 1fr) / minmax(0, 1fr);
  min-height: 0;
}

/* It scrolls if the shortest box leaves no room for the worked hash. */
:global(.board .commentary) { overflow-y: auto; scrollbar-width: thin; }

.stage {
  display: grid;
  align-content: safe center;
  max-height: var(--tallest-box);
  overflow-y: auto;
  scrollbar-width: thin;
}

svg {
  display: block;
  width: 100%;
  max-height: max(var(--shrink-to), var(--least-height));
  font-family: var(--font-mono);
}

/* On a narrow screen, parts that were side by side are stacked. Change this width together with
   `width_for_eight` in fitting.stet. At exactly that width, the parts are stacked and a row has eight. */
@media (max-width: 700px) {
  /* Stacked parts need more height, so the promise is for the smallest phone held upright. */
  :global(.board) { --shortest-screen: 568px; }

  :global(.board > header) { display: grid; justify-content: stretch; padding: 0 0.75rem 0.75rem; }
  :global(.board > header [role="tab"]) { height: 3.1rem; }

  :global(.board .transport) { grid-template-columns: minmax(0, 1fr) auto; column-gap: 0.5rem; padding-inline: 0.75rem; }
  :global(.board .buttons) { grid-area: 1 / 1 / 2 / 3; }
  :global(.board .buttons > .icon) { flex-shrink: 1; min-width: 0; }

  :global(.board .commentary) { grid-template-columns: 1fr; padding-inline: 0.75rem; padding-bottom: 0.3rem; }
  :global(.board .narration) { min-height: 7rem; }
  :global(.board .narration p) { font-size: 0.9rem; }
  :global(.board .hash-strip) { justify-content: center; }
  :global(.board .hash-strip b) { font-size: 0.95rem; }
  :global(.board .working) { gap: 0.35rem; }
}

/* On a short screen, the other parts give up room to the drawing. */
@media (max-height: 640px) {
  /* With the sizes below, they take 13rem on a phone held sideways. Measure that again if they change. */
  :global(.board) { --shrink-to: calc(100svh - 13rem); }

  :global(.board > header) { row-gap: 0.4rem; }
  :global(.board > header [role="tab"]) { max-height: 3.4rem; }

  :global(.board .transport) { row-gap: 0.2rem; padding-block: 0.3rem; }

  /* The narration no longer has room for its longest remark, so that may push the drawing down. */
  :global(.board .commentary) { padding-top: 0.5rem; }
  :global(.board .narration) { min-height: 4.8rem; }
  :global(.board .narration h2) { font-size: 1.05rem; }
  :global(.board .narration p) { font-size: 0.85rem; line-height: 1.3; }
  :global(.board .hash-strip b) { font-size: 0.85rem; }
  :global(.board .hash-strip small), :global(.board .arrow) { font-size: 0.65rem; line-height: 1.2; }
  :global(.board .letter) { min-width: 1.25rem; padding: 0.1rem; }
}
