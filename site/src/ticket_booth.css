.booth {
  display: grid;
  gap: .3rem;
  width: 100%;
  margin: 0;
  padding: 0;
}

.booth li {
  display: grid;
  grid-template-columns: 3.1rem 1fr 4.9rem;
  align-items: center;
  gap: .6rem;
  margin: 0;
}

.whereabouts { font-size: .82rem; line-height: 1.1; }

.stub { display: block; width: 100%; fill: var(--ticket); transition: rotate .2s; }
.in-hand .stub { rotate: -12deg; }
.stub :is(path, rect) { stroke: var(--ink); stroke-width: .8; }
.stub path { stroke-width: 1.6; }
.stub text { fill: var(--ink); font: 700 9px var(--font-heading); text-anchor: middle; }
