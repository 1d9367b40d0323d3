.masthead {
  padding: 1.1rem 1.5rem .8rem;
  text-align: center;
}

.billing {
  margin: 0 0 .4rem;
  color: #76583a;
  font-size: .68rem;
  letter-spacing: .16em;
  text-transform: uppercase;
}

h1 {
  margin: 0;
  font: 700 1.1rem / 1.15 var(--font-heading);
  letter-spacing: .3em;
  text-transform: uppercase;
}

h1 em {
  display: block;
  color: #b3232f;
  font-size: 2.7rem;
  letter-spacing: -.01em;
  text-shadow: 2px 2px #f0cf8a;
  text-transform: none;
}

@media (max-width: 860px) {
  .masthead { padding: .5rem; }
  .billing { display: none; }
  h1 { font-size: .8rem; letter-spacing: .15em; }
  h1 em { display: inline; font-size: 1.7rem; }
}
