/* Sizes are in the ems of rig.css, where a block is 1.6em wide and 1em high. */
.strap {
  position: absolute;
  inset-block: 0;
}

.strap.left { left: .27em; }
.strap.middle { left: .8em; }
.strap.right { left: 1.33em; }

.ribbon {
  position: absolute;
  inset: -.02em -.035em;
  background: linear-gradient(#0005, #fff0 8%, #fff8 35%, #fff0 60%, #fff0 92%, #0005) var(--outer-ribbon);
  box-shadow: .01em 0 .015em #0007;
  opacity: .88;
  pointer-events: none;
}

.middle .ribbon { background-color: var(--middle-ribbon); }

.strap button {
  position: absolute;
  min-height: 0;
  padding: 0;
  font-size: inherit;
  opacity: 1;
}

.strap .tucked {
  top: .36em;
  left: -.28em;
  width: .56em;
  rotate: -10deg;
  filter: drop-shadow(0 .015em .02em #000a);
}

.strap .tucked:disabled { pointer-events: none; }

.strap .vacancy {
  top: .1em;
  left: -.24em;
  width: .48em;
  height: .8em;
  border: .025em dashed #fff;
  border-radius: .1em;
  background: #fff3;
  box-shadow: 0 0 0 .015em var(--ink), 0 0 .12em .03em #ffd75e;
}

.strap .vacancy:is(:hover, :focus-visible) { background: #fffa; }

.peg {
  position: absolute;
  top: .39em;
  left: 1.38em;
  width: .78em;
  filter: drop-shadow(0 .015em .015em #0008);
}

.jaws {
  position: absolute;
  top: .33em;
  left: 1.38em;
  width: .78em;
  transform: rotateX(90deg);
}

/* Only what's painted takes a press, and not the box around it. */
.peg, .jaws { pointer-events: none; }
:is(.peg, .jaws) > * { pointer-events: auto; }

/* In a compact window, as in style.css, the blocks are small, and a near miss would pinch one. So a
   ribbon takes a press anywhere on its share of the face, which is half for an outer one and all
   for the middle one. */
@media (max-width: 860px), (max-height: 520px) {
  .strap .vacancy { border-width: 2px; box-shadow: 0 0 0 1px var(--ink), 0 0 5px 2px #ffd75e; }
  .vacancy::after { content: ""; position: absolute; inset-block: -.1em; margin: -2px; }
  .left .vacancy::after { inset-inline: -.03em -.29em; }
  .middle .vacancy::after { inset-inline: -.56em; }
  .right .vacancy::after { inset-inline: -.29em -.03em; }
}
