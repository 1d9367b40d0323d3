.wardrobe {
  display: grid;
  grid-template-columns: repeat(4, minmax(0, 1fr));
  gap: .6rem;
  width: 100%;
}

.wardrobe button {
  display: grid;
  gap: .3rem;
  padding: 0;
  background: none;
  font-size: .75rem;
  text-align: center;
}

img {
  width: 100%;
  aspect-ratio: 1 / 1.05;
  border-radius: 45% 45% 4px 4px;
  object-fit: cover;
  object-position: top;
  transition: translate .15s;
}

button:hover:not([aria-disabled="true"]) img { translate: 0 -2px; }
[aria-pressed="true"] { color: var(--velvet); font-weight: 700; }
[aria-pressed="true"] img { box-shadow: 0 0 0 2px var(--paper), 0 0 0 4px var(--velvet); }

/* The note comes and goes with every tip of the parade, so it has room kept for it. */
.parade { display: flex; align-items: center; gap: .6rem; width: 100%; min-height: 1.7rem; }
.parade label { display: flex; flex: none; align-items: center; gap: .5rem; font-size: .85rem; font-weight: 400; }
.parade small { flex: 1; margin: 0; font-size: .7rem; line-height: 1.1; text-align: right; }

/* A compact window, as in style.css. */
@media (max-width: 860px), (max-height: 520px) {
  .wardrobe button { justify-items: center; gap: .2rem; padding-top: 3px; line-height: 1; }
  img { width: 2.9rem; aspect-ratio: 1 / .85; }
}

@container bill (width < 17.5rem) {
  .wardrobe { grid-template-columns: 1.15fr 1fr 1fr 1fr; gap: 0; }
  .wardrobe button { min-width: 0; font-size: .66rem; }
  .parade { flex-wrap: wrap; align-content: start; gap: .2rem; min-height: 3.3rem; }
  .parade small { flex-basis: 100%; text-align: left; }
}
