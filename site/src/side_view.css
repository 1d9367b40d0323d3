.side-view {
  --line: #ffffff12 1px, transparent 0;
  position: absolute;
  width: 100%;
  height: 100%;
  background:
    linear-gradient(var(--line)) 50% 0 / 18px 18px,
    linear-gradient(90deg, var(--line)) 50% 0 / 18px 18px,
    #1a2a4c;
}

text {
  fill: #dfe8ff;
  font: 600 28px var(--font-heading);
  dominant-baseline: central;
  stroke: #1a2a4c;
  stroke-width: 5;
  paint-order: stroke;
}

rect { fill: #a87944; }
.axle { fill: var(--brass); }
.pinch { fill: #fff; }
.thread { fill: none; stroke: var(--outer-ribbon); stroke-width: 3; }
.thread.middle { stroke: var(--middle-ribbon); }
.paper { stroke: var(--ticket); stroke-width: 14; }
