/* The stage is laid out by its own size, and by the height of the window:

     narrow   the stage is up to 680px wide, and very narrow under 360px
     low      the stage is under 480px high, and very low under 360px
     short    the window is up to 520px high

   Each part's rules for those come straight after the part. The poster's are in billboard.css. */

.stage {
  --curtain-width: clamp(10px, 4.5vw, 110px);
  --valance-height: 28px;
  position: relative;
  display: grid;
  grid-template: minmax(0, 1fr) auto / minmax(0, 1fr);
  container: stage / size;
  overflow: clip;
  background: #1b0d1d;
  color: var(--paper);
}

/* The curtains take less of a narrow stage, and of a very low one. */
@container stage (width <= 680px) {
  .scene, .curtain { --curtain-width: 9px; }
}

@container stage (height < 360px) {
  .scene, .valance { --valance-height: 12px; }
}

/* In free play, the ladder hangs between two wings: the drawing and the mirror. */
.scene {
  --beam: 50%;
  --wing-width: 23cqh;
  display: grid;
  grid-template: minmax(0, 1fr) / minmax(0, 1fr) 2.1fr minmax(0, 1fr);
  padding: 0 calc(var(--curtain-width) + 1.5vw);
  background:
    radial-gradient(ellipse 24% 3.5% at var(--beam) 100%, #ffd98a66, transparent),
    conic-gradient(from 166deg at var(--beam) -45%, transparent, #ffe2a81f 4deg 24deg, transparent 28deg),
    radial-gradient(ellipse 55% 70% at var(--beam) 45%, #4d2245, transparent);
  isolation: isolate;
}

.spotlight {
  position: relative;
  z-index: 1;
  container-type: size;
}

.wing {
  display: grid;
  grid-template: auto 3.6rem / minmax(0, 1fr);
  gap: .6rem;
  place-self: center;
  width: min(100%, var(--wing-width));
  margin: 6cqh 0 0;
}

.frame {
  position: relative;
  container-type: size;
  aspect-ratio: 2 / 5;
  overflow: hidden;
  border: 6px ridge #96693a;
  box-shadow: 0 14px 30px #000a;
}

.mirror .frame {
  border-color: var(--brass);
  border-radius: 50% 50% 6px 6px / 14% 14% 6px 6px;
  background: linear-gradient(#41465f, #25283c);
  scale: -1 1;
}

.mirror :global(.rig) { scale: .88; }

.mirror .frame::after {
  content: "";
  position: absolute;
  inset: 0;
  background: linear-gradient(55deg, transparent 40%, #fff2 41% 50%, transparent 51% 54%, #fff2 55% 57%, transparent 58%) #39456633;
}

@container stage (width <= 680px) {
  .scene { grid-template-columns: minmax(0, 1fr) 2.7fr minmax(0, 1fr); }
  .wing { margin-top: 28px; }
  .frame { aspect-ratio: 1 / 3; border-width: 3px; }
}

@media (height <= 520px) {
  .scene { --wing-width: 17vh; }
  .wing { grid-template-rows: auto; }
}

/* In a puzzle, the poster takes one wing, and the drawing joins the mirror in the other. */
.with-poster {
  grid-template-areas: "poster ladder mirror" "poster ladder drawing";
  grid-template-rows: minmax(0, 1fr) minmax(0, 1fr);
  padding-inline: calc(var(--curtain-width) + .6vw);
}

.with-poster > :global(.billboard) { grid-area: poster; }
.with-poster .spotlight { grid-area: ladder; }
.with-poster .wing { grid-template-rows: auto auto; gap: .3rem; margin: 0; }
.with-poster .mirror { grid-area: mirror; align-self: end; }
.with-poster .drawing { grid-area: drawing; align-self: start; margin-top: .6rem; }

/* Just one of these three shares out the width: for a roomy stage, a narrow one or a low one. */
@container stage (width > 680px) and (height >= 480px) {
  .with-poster {
    --beam: 60%;
    --wing-width: 12cqh;
    grid-template-columns: minmax(0, 2.3fr) minmax(0, 2.3fr) minmax(0, 1fr);
  }

  @media (height <= 520px) {
    .with-poster { --wing-width: 10.5cqh; }
  }
}

@container stage (width <= 680px) and (height >= 480px) {
  .with-poster {
    --beam: 64%;
    --wing-width: 10.5cqh;
    grid-template-columns: minmax(0, 3.6fr) minmax(0, 3.2fr) minmax(0, 1fr);
  }
}

/* On a low stage the ladder is narrow, and the poster makes up in width what it lacks in height. */
@container stage (height < 480px) {
  .with-poster {
    --beam: 71%;
    --wing-width: 9cqh;
    grid-template-columns: minmax(200px, 5.2fr) minmax(0, 2.7fr) minmax(0, 1fr);
  }
}

/* A wing's caption is shown only where there's room, which is never in a short window. Beside a
   poster, it also needs a stage that isn't narrow, and a window that's over 860px one way. */
.wing figcaption { display: none; color: var(--brass); font: italic 1.05rem / 1.2 var(--font-heading); text-align: center; }
.wing small { display: block; margin-top: .2rem; color: #c9b1bf; text-wrap: balance; font: .75rem / 1.25 var(--font-sans); }
.with-poster .wing small { display: none; }

@media (height > 520px) {
  .scene:not(.with-poster) figcaption { display: block; }
}

@media (height > 520px) and (width > 860px), (height > 860px) {
  @container stage (width > 680px) {
    .with-poster .wing figcaption { display: block; }
  }
}

@container stage (width <= 680px) {
  .wing figcaption { font-size: .8rem; }
  .wing small { display: none; }
}

.curtain, .valance {
  position: absolute;
  background: repeating-linear-gradient(90deg, #4d0b17, var(--velvet) 9px, #b72a35 14px, #4d0b17 26px);
  pointer-events: none;
}

.curtain {
  inset-block: 0;
  width: var(--curtain-width);
  box-shadow: 0 0 28px 6px #000a, inset 0 -220px 120px -80px #0008;
  transition: width .45s ease-in-out, border-radius .45s ease-in-out;
}

.curtain.left { left: 0; border-bottom-right-radius: 70% 75%; }
.curtain.right { right: 0; border-bottom-left-radius: 70% 75%; }

.closed .curtain { width: 50.5%; border-radius: 0; }

/* A new ladder is its full size by the time that the curtain opens. */
.closed :global(.rig) { transition: none; }

@media (prefers-reduced-motion: reduce) {
  .curtain { transition: none; }
}

.valance {
  inset: 0 0 auto;
  height: var(--valance-height);
  background: radial-gradient(ellipse 54% 100% at 50% 0, #4d0b17, #b72a35 45%, #6d1220 62%, var(--velvet) 86%, var(--brass) 89% 96%, transparent 99%) 50% 0 / 92px 100%;
  filter: drop-shadow(0 4px 5px #000a);
}

/* The dots along its top are the footlights. Its height is fixed, or the ladder would change size
   along with the words. */
.apron {
  z-index: 1;
  display: flex;
  align-items: center;
  gap: .5rem .75rem;
  height: 6.25rem;
  padding: 1.2rem 3cqw .4rem;
  border-top: 3px solid var(--brass);
  background:
    radial-gradient(circle, #fff6d6 2.5px, #ffcf6655 4px, transparent 8px) 50% 2px / 34px 16px repeat-x,
    linear-gradient(#45200f, #26100c);
}

.words { flex: 1; }
.words p { margin: 0; }
.headline { font: italic 600 1.55rem / 1.2 var(--font-heading); }
.hint { color: #e6cfa8; font-size: .9rem; line-height: 1.3; }

.apron button {
  height: 3rem;
  padding: 0 1.3rem;
  border: 1px solid var(--brass);
  border-radius: 2rem;
  background: transparent;
  color: var(--paper);
  font: 700 1.15rem var(--font-heading);
  outline-color: var(--paper);
}

.apron button:hover { background: #ffffff1c; }
.apron button.tip { background: linear-gradient(#ffe49a, var(--brass)); color: var(--ink); }
.apron button.tip:hover { filter: brightness(1.08); }

.apron button.next { background: linear-gradient(#c22f3b, var(--velvet)); }
.headline :global(.stars) { margin-left: .35em; }

/* On a narrow stage the words stand over the buttons, unless the apron has to be slim. */
@media (height > 520px), (width < 760px) {
  @container stage (width <= 680px) {
    .apron { flex-wrap: wrap; justify-content: center; gap: .2rem .5rem; height: auto; padding: .95rem .5rem .4rem; }
    .words { flex-basis: 100%; height: 2.5rem; text-align: center; }
    .headline { font-size: 1.1rem; line-height: 1.1; }
    .hint { font-size: .75rem; line-height: 1.05; }
    .apron button { height: 2.4rem; padding: 0 .8rem; font-size: 1rem; }
  }
}

/* In a short window that's wide enough for it, the apron is one slim row. */
@media (height <= 520px) and (width >= 760px) {
  .apron { justify-content: center; gap: .3rem; height: 4.3rem; padding: .9rem .5rem .15rem; }
  .headline { font-size: 1rem; line-height: 1.1; }
  .hint { font-size: .72rem; line-height: 1.05; }
  .apron button { height: 2.4rem; padding: 0 .6rem; font-size: .9rem; }
}

/* Either of those tightens on a very low stage, and on a very narrow one. That leaves room for a
   hint of two lines, and for "Next puzzle" beside the other buttons. */
@container stage (height < 360px) {
  .apron button { height: 2.2rem; min-height: 0; }
}

@container stage (width < 360px) {
  .headline { font-size: .95rem; }
  .hint { font-size: .72rem; }
  .apron button { padding: 0 .5rem; font-size: .9rem; }
}
