.box-office {
  display: flex;
  justify-content: center;
  gap: .3rem;
}

.box-office button { flex: 1 1 auto; padding-inline: .4rem; white-space: nowrap; }
.box-office .primary { flex-grow: 0; padding-inline: 1.6rem; border-radius: 2rem; }

.puzzle-list {
  width: 46rem;
  max-width: calc(100vw - 1rem);
  border: 4px double var(--rule);
  background: var(--paper);
}

h2 { color: var(--velvet); font: italic 700 1.7rem var(--font-heading); }
p { color: var(--ink); }

ol {
  display: grid;
  grid-template-columns: repeat(auto-fill, minmax(13rem, 1fr));
  gap: .5rem;
  margin: 0;
  padding: 0;
  list-style: none;
}

li { margin: 0; }

li button {
  display: grid;
  grid-template: 1fr 1fr / 2rem minmax(0, 1fr);
  gap: .15rem .7rem;
  width: 100%;
  height: 100%;
  padding: .4rem .6rem;
  border: 1px solid var(--rule);
  border-radius: 6px;
  background: #fffaf0;
  text-align: start;
}

li button:hover { border-color: var(--velvet); }
li [aria-current="true"] { box-shadow: 0 0 0 2px var(--velvet); }
.miniature { grid-row: span 2; justify-self: center; font-size: calc(5.6rem / var(--blocks)); }
strong { align-self: end; color: var(--velvet); font: 700 1.05rem / 1.15 var(--font-heading); }
.record { align-self: start; font-size: .82rem; }
.record :global(.stars) { font-size: 1.1rem; }

/* A compact window, as in style.css. */
@media (max-width: 860px), (max-height: 520px) {
  .box-office button { min-height: 2.1rem; padding-inline: .2rem; }
  .box-office .primary { padding-inline: .9rem; }
}

@container bill (width < 17.5rem) {
  .box-office { flex-wrap: wrap; }
  .box-office button { flex-basis: 40%; }
}
