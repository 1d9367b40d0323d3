@import "stet/look";

@palette { color: #b3232f; gray: warm }

/* Each file of views has its own sheet beside it. This one has only what they share. */
:root {
  --font-heading: "Iowan Old Style", "Palatino Linotype", Palatino, Georgia, "Liberation Serif", serif;
  --ink: #2a1626;
  --paper: #fbf1dc;
  --rule: #d9c39a;
  --brass: #e2b354;
  --velvet: #8f1a28;
  --matched: #1d6b3c;
  --wood: #dcae72;
  --middle-ribbon: #ff8fa3;
  --outer-ribbon: #8fe3dc;
}

.gold { --ticket: #ffc928; }
.rose { --ticket: #ff7fb4; }
.mint { --ticket: #97f0a8; }

button { touch-action: manipulation; }
