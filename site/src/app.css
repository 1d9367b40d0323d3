.theater {
  --secondary: #efdcb4;
  --muted: #efdcb4;
  --accent: #e6cd9a;
  display: grid;
  grid-template: auto 1fr / 22rem minmax(0, 1fr);
  background: var(--paper);
  color: var(--ink);
}

.theater > :global(.stage) {
  position: sticky;
  top: 0;
  grid-area: 1 / 2 / 3;
  height: 100dvh;
  min-height: 22rem;
}

@media (max-width: 860px) {
  .theater { display: block; }

  /* The top of the controls peeps out below, to show that there's more. */
  .theater > :global(.stage) { position: relative; height: calc(100svh - 6.5rem); }
}
