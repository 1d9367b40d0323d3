@import "stet/look";

@palette { color: #b3232f; gray: warm }

/* Each file of views has its own sheet beside it. This one has only what they share.

   The window has one of three layouts, which app.css sets out:

     desk       over 860px wide and over 520px high, with the controls beside the stage
     upright    any other window that's no wider than it's high, or under 568px wide, with the
                controls below the stage
     sideways   the rest, with the controls beside the stage again, in less room

   Upright and sideways are both "compact", and six sheets tighten their parts for that. Stet has
   no way to name a media query, so each spells out the same one, and layout.tests checks that they
   agree. Where the controls' column is under 17.5rem wide, `@container bill` wraps their rows.
   The stage has layouts of its own, which are listed at the top of stage.css. */
:root {
  --font-heading: "Iowan Old Style", "Palatino Linotype", Palatino, Georgia, "Liberation Serif", serif;
  --ink: #2a1626;
  --paper: #fbf1dc;
  --rule: #d9c39a;
  --brass: #e2b354;
  --velvet: #8f1a28;
  --matched: #1d6b3c;
  --wood: #dcae72;
  --middle-ribbon: #ff8fa3;
  --outer-ribbon: #8fe3dc;
}

.gold { --ticket: #ffc928; }
.rose { --ticket: #ff7fb4; }
.mint { --ticket: #97f0a8; }

button { touch-action: manipulation; }
