.theater {
  --secondary: #efdcb4;
  --muted: #efdcb4;
  --accent: #e6cd9a;
  display: grid;
  grid-template: auto 1fr / 22rem minmax(0, 1fr);
  background: var(--paper);
  color: var(--ink);
}

.theater > :global(.stage) {
  position: sticky;
  top: 0;
  grid-area: 1 / 2 / 3;
  height: 100dvh;
  min-height: 22rem;
}

/* On an upright phone the stage stays put, and the controls share the screen with it. The rest
   of them are below, and scroll by themselves. */
@media (max-width: 860px) and (not ((max-height: 520px) and (min-width: 600px))) {
  .theater {
    grid-template: auto minmax(0, 1fr) clamp(9rem, 32.5%, 17rem) / minmax(0, 1fr);
    height: 100dvh;
    min-height: 34rem;
  }

  .theater > :global(.stage) { position: relative; grid-area: 2 / 1; height: auto; min-height: 0; }
  .theater > :global(.playbill) { overflow-y: auto; }
}

/* On its side, it has the two columns of a desk. */
@media (max-height: 520px) and (min-width: 600px) {
  .theater { grid-template-columns: 20rem minmax(0, 1fr); }
  .theater > :global(.stage) { min-height: 0; }
}
