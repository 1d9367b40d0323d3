/* As in rig.css, a block is 1em high, so the font size scales the picture. */
.portrait {
  position: relative;
  flex: none;
  width: 1.6em;
  border-radius: .06em;
  background: var(--ink);
  box-shadow: 0 0 0 .04em var(--ink), .08em .1em .1em #0005;
}

.panel { position: relative; height: 1em; }

.panel :global(.painting) {
  display: block;
  width: 100%;
  height: 100%;
  clip-path: inset(.008em 0 round .05em);
}

/* The ladder folds wherever the outfit changes. */
.creased::after {
  content: "";
  position: absolute;
  inset: 0 0 72%;
  background: linear-gradient(#14060fb0, transparent);
}

.tick {
  position: absolute;
  top: .04em;
  right: .05em;
  z-index: 1;
  display: grid;
  padding: .04em;
  border: 1px solid #fff;
  border-radius: 50%;
  background: var(--matched);
  color: #fff;
}

.tick :global(svg) { width: .2em; height: .2em; stroke-width: 4; }

.pinned {
  position: absolute;
  top: calc(var(--block) * 1em - 1em);
  display: grid;
  align-items: center;
  width: .74em;
  height: 1em;
}

.left { left: -.1em; }
.middle { left: .43em; }
.right { left: .96em; }
.pinned :global(.stub) { rotate: -10deg; filter: drop-shadow(0 .02em .03em #000a); }

.front::after, .back::after {
  content: "";
  position: absolute;
  inset: 0 .335em;
  background: var(--outer-ribbon);
}

.front.middle::after { background: var(--middle-ribbon); }

/* A ticket on the back is drawn as if it showed through the wood. */
.back::after { border-inline: .02em dashed #fff; background: none; }
.back :global(.stub) { fill-opacity: .6; }
.back :global(.stub path) { stroke: #fff; stroke-width: 3; stroke-dasharray: 5 4; }
.back :global(.stub :is(text, rect)) { display: none; }

/* One that's shut in peeps out of its fold. */
.shut { left: .75em; translate: 0 .42em; clip-path: inset(0 -.1em 42%); }
