/* The window's three layouts are listed in style.css. This is the desk. */
.theater {
  --secondary: #efdcb4;
  --muted: #efdcb4;
  --accent: #e6cd9a;
  display: grid;
  grid-template: auto 1fr / 22rem minmax(0, 1fr);
  background: var(--paper);
  color: var(--ink);
}

.theater > :global(.stage) {
  position: sticky;
  top: 0;
  grid-area: 1 / 2 / 3;
  height: 100dvh;
  min-height: 22rem;
}

/* Upright: the stage stays put, and the controls share the screen with it. The rest of them are
   below, and scroll by themselves. */
@media (width < 568px), (max-width: 860px) and (orientation: portrait) {
  .theater {
    grid-template: auto minmax(0, 1fr) clamp(9rem, 32.5%, 17rem) / minmax(0, 1fr);
    height: 100dvh;
    min-height: 34rem;
  }

  .theater > :global(.stage) { position: relative; grid-area: 2 / 1; height: auto; min-height: 0; }
  .theater > :global(.playbill) { overflow-y: auto; }
}

/* Sideways: it has the two columns of a desk. The controls give way before the stage does. */
@media (width >= 568px) and (orientation: landscape) and ((max-width: 860px) or (max-height: 520px)) {
  .theater { grid-template-columns: min(20rem, 100% - 336px) minmax(0, 1fr); }
  .theater > :global(.stage) { min-height: 0; }
}
