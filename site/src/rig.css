/* A block is 1em high, so the font size scales the whole ladder to fit its container. */
.rig {
  position: absolute;
  inset: 0;
  font-size: min((100cqh - var(--valance-height) - 18px) / (var(--blocks) * 1.03 + .2), 100cqw / 2.1);
  perspective: calc(var(--blocks) * 3em);
  perspective-origin: 50% 42%;
  transition: font-size .35s;
  user-select: none;
  -webkit-user-select: none;
}

.rig div { position: absolute; }
.chain, .block { transform-style: preserve-3d; }

.chain {
  top: calc(var(--valance-height) + 2px + .65em);
  left: 50%;
  transform-origin: 0 -1.5em;
}

@media (prefers-reduced-motion: reduce) {
  .chain { transform: none !important; }
}

/* Two ropes hold the brass axle that the top block turns on. */
.trapeze {
  --rope: repeating-linear-gradient(150deg, #ecd29a 0 .03em, #9b7537 .05em);
  --knob: radial-gradient(circle, #fff0b8, var(--brass) 35%, #8a6420 66%, transparent 72%);
  inset: -6em -.98em -.07em;
  background:
    var(--knob) 0 100% / .14em .14em,
    var(--knob) 100% 100% / .14em .14em,
    linear-gradient(#ffe9a8, #8a6420) left 50% bottom .05em / 1.8em .04em,
    var(--rope) left .05em bottom .07em / .04em 100%,
    var(--rope) right .05em bottom .07em / .04em 100%;
  background-repeat: no-repeat;
  pointer-events: none;
}

.block {
  inset: -.5em -.8em;
  will-change: transform;
  touch-action: none;
  cursor: pointer;
  -webkit-tap-highlight-color: transparent;
}

.block-1 { cursor: grab; }
.block-1:active { cursor: grabbing; }

.face {
  inset: 0;
  background: var(--wood);
  backface-visibility: hidden;
}

.face.first { transform: translateZ(.044em); }
.face.second { transform: rotateX(180deg) translateZ(.044em); }

.face :global(.painting) {
  display: block;
  width: 100%;
  height: 100%;
  clip-path: inset(.012em .025em round .04em);
}

.shade {
  inset: 0;
  background: #14060f;
  pointer-events: none;
}

/* The ribbons wrap round both ends of a block. */
.rim.head, .rim.foot {
  inset: .456em 0;
  background:
    linear-gradient(var(--outer-ribbon) 0 0) .235em 0 / .07em 100% no-repeat,
    linear-gradient(var(--middle-ribbon) 0 0) .765em 0 / .07em 100% no-repeat,
    linear-gradient(var(--outer-ribbon) 0 0) 1.295em 0 / .07em 100% no-repeat,
    #a87944;
}

.rim.left, .rim.right {
  inset: 0 .756em;
  background: linear-gradient(90deg, #b98a50, var(--wood) 30%, #c4955a 55%, var(--wood) 75%, #a87944);
}

.rim { backface-visibility: hidden; }
.rim.head { transform: rotateX(90deg) translateZ(.5em); }
.rim.foot { transform: rotateX(-90deg) translateZ(.5em); }
.rim.left { transform: rotateY(-90deg) translateZ(.8em); }
.rim.right { transform: rotateY(90deg) translateZ(.8em); }
