.opener { display: block; margin: .2rem auto 0; font: italic 1rem var(--font-heading); }
h2 { color: var(--velvet); font: italic 700 1.7rem var(--font-heading); outline: none; }
p { color: var(--ink); }
.keys { font-size: .85rem; }
.secret { border: 4px double var(--rule); background: var(--paper); }

/* Any narrower, and a tablet's larger type would push the closing button out of sight. */
@media (min-width: 600px) {
  .secret { width: 34rem; max-width: 34rem; }
}
