.ovation {
  position: absolute;
  inset: 0;
  display: grid;
  place-items: center;
  overflow: clip;
  pointer-events: none;
}

i {
  position: absolute;
  top: -1rem;
  width: .55rem;
  height: .9rem;
  background: hsl(calc(var(--scrap) * 47) 95% 70%);
  animation: flutter calc(1.8s + var(--scrap) * 25ms) calc(var(--lag) * 70ms) ease-in;
}

.bravo {
  display: grid;
  justify-items: center;
  margin: 0;
  padding: .25em .7em .35em;
  border: 4px double var(--brass);
  border-radius: .3em;
  background: var(--velvet);
  box-shadow: 0 14px 40px #000c;
  font: italic 700 clamp(2rem, 7cqw, 4.5rem) / 1.15 var(--font-heading);
  opacity: 0;
  rotate: -5deg;
  animation: take-a-bow 2.8s;
}

.stars { display: inline-flex; vertical-align: -.1em; }
.stars svg { width: 1em; fill: none; stroke: #a9823a; stroke-width: .8; stroke-linejoin: round; }
.stars .won { fill: #ffc928; }

@keyframes flutter {
  to { top: 100%; transform: translateX(calc(var(--lag) * 8px - 48px)) rotate3d(1, 2, 1, 900deg); }
}

@keyframes take-a-bow {
  0% { scale: .3; }
  10% { scale: 1.1; opacity: 1; }
  16%, 85% { scale: 1; opacity: 1; }
}

@media (prefers-reduced-motion: reduce) {
  i { display: none; }
  .bravo { scale: 1 !important; }
}
