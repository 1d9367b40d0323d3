.masthead {
  padding: clamp(1rem, 6vh - 1.6rem, 2.4rem) 1.5rem 1rem;
  text-align: center;
}

.billing {
  margin: 0 0 .4rem;
  color: #76583a;
  font-size: .68rem;
  letter-spacing: .16em;
  text-transform: uppercase;
}

h1 {
  margin: 0 0 .8rem;
  font: 700 1.1rem / 1.15 var(--font-heading);
  letter-spacing: .3em;
  text-transform: uppercase;
}

h1 em {
  display: block;
  color: #b3232f;
  font-size: 2.7rem;
  letter-spacing: -.01em;
  text-shadow: 2px 2px #f0cf8a;
  text-transform: none;
}

.playbill { padding: 0 1.5rem 1rem; }
.masthead, .playbill { container: bill / inline-size; }

.act {
  display: flex;
  flex-wrap: wrap;
  align-items: center;
  justify-content: space-between;
  gap: .5rem;
  padding: clamp(.7rem, 4vh - 1rem, 1.4rem) 0;
  border-top: 1px solid var(--rule);
}

.act:first-child { border-top: 4px double var(--rule); }

h2 {
  margin: 0;
  color: var(--velvet);
  font: 700 1.05rem var(--font-heading);
}

.stepper, .pegs {
  display: flex;
  flex-wrap: wrap;
  align-items: center;
  gap: .25rem;
}

.length { width: 5.9rem; font-weight: 600; text-align: center; }

.stepper button, .pegs button {
  width: 1.8rem;
  min-width: 0;
  height: 1.8rem;
  min-height: 0;
  padding: 0;
  border-radius: 50%;
}

.pegs [aria-pressed="true"] { background: var(--velvet); color: var(--paper); }

.setting { display: flex; align-items: center; gap: .5rem; font-size: .85rem; font-weight: 400; }
.turntable { flex: 0 0 62%; }
.turntable input { flex: 1; width: 0; min-height: 0; }

/* A compact window, as in style.css. */
@media (max-width: 860px), (max-height: 520px) {
  .masthead { display: flex; align-items: center; justify-content: space-between; gap: .5rem; padding: .3rem .6rem; }
  .billing { display: none; }
  h1 { margin: 0; font-size: .62rem; letter-spacing: .1em; }
  h1 em { display: inline; font-size: clamp(1.1rem, 3vh, 1.4rem); }

  /* A puzzle's buttons need the whole row. */
  .in-puzzle h1 { position: absolute; width: 1px; height: 1px; overflow: hidden; }
  .in-puzzle > :global(.box-office) { flex: 1; }

  .playbill { padding: 0 max(.6rem, 50% - 16rem) .6rem; }
  .act { position: relative; gap: .25rem; padding: .3rem 0; }
  .act:first-child { border: 0; }
  h2 { font-size: .9rem; }

  /* The tickets and the outfits speak for themselves. */
  .pictured h2 { position: absolute; width: 1px; height: 1px; overflow: hidden; }

  .stepper button, .pegs button { width: 2.2rem; height: 2.2rem; }
  .pegs { flex: 1; justify-content: end; gap: .15rem; }
  .turntable { min-height: 2.2rem; }
}

@container bill (width < 17.5rem) {
  .pegs { flex-basis: 100%; }
  .length { width: 3.6rem; font-size: .8rem; }
  .stepper { gap: 0; margin-left: auto; }
  .turntable { flex-basis: 100%; }
}
