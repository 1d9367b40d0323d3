.booth {
  display: grid;
  gap: .3rem;
  width: 100%;
  margin: 0;
  padding: 0;
}

.booth li {
  display: grid;
  grid-template-columns: 3.1rem 1fr 4.9rem;
  align-items: center;
  gap: .6rem;
  margin: 0;
}

.whereabouts { font-size: .82rem; line-height: 1.1; }

.stub { display: block; width: 100%; fill: var(--ticket); transition: rotate .2s; }
.in-hand .stub { rotate: -12deg; }
.stub :is(path, rect) { stroke: var(--ink); stroke-width: .8; }
.stub path { stroke-width: 1.6; }
.stub text { fill: var(--ink); font: 700 9px var(--font-heading); text-anchor: middle; }

/* In a compact window, as in style.css, the tickets stand side by side, if there's room. */
@media (max-width: 860px), (max-height: 520px) {
  .booth button { height: 2.1rem; padding: 0; }

  @container bill (width >= 17.5rem) {
    .booth { grid-template-columns: repeat(3, minmax(0, 1fr)); gap: .5rem; }
    .booth li { grid-template: 2.1rem 1.6rem / minmax(0, 1fr) 3.9rem; gap: .15rem .2rem; }
    .booth .stub { max-height: 100%; }
    .whereabouts { grid-area: 2 / span 2; font-size: .7rem; text-align: center; }
  }
}
