/* The top of stage.css says when a stage is narrow or low. */

.billboard {
  display: grid;
  grid-template: auto auto minmax(0, 1fr) auto / minmax(0, 1fr);
  gap: .55em;
  place-self: center;
  width: min(100%, 24em);
  height: min(100% - 44px, 52em);
  margin-top: 28px;
  padding: 1.1em;
  border-radius: 3px;
  outline: 3px double var(--velvet);
  outline-offset: -.5em;
  background:
    radial-gradient(ellipse at 50% 45%, transparent 25%, var(--paper) 72%),
    repeating-conic-gradient(at 50% 45%, #f3d493 0 7.5deg, var(--paper) 0 15deg);
  box-shadow: 0 14px 30px #000a;
  color: var(--ink);
  font-size: clamp(11px, min(1.7cqw, 2.2cqh), 18px);
  line-height: 1.15;
}

/* It takes more of a narrow stage's height, and all of a low one's below the valance. */
@container stage (width <= 680px) and (height >= 480px) {
  .billboard { height: min(100% - 32px, 52em); margin-top: 24px; }
}

@container stage (height < 480px) {
  .billboard {
    width: min(100%, 30em);
    height: calc(100% - var(--valance-height) - 4px);
    margin-top: calc(var(--valance-height) - 4px);
  }
}

h2 {
  margin: 0;
  color: #b3232f;
  font: italic 700 1.6em / 1 var(--font-heading);
  text-align: center;
  text-shadow: .06em .06em #f0cf8a;
}

.tally {
  display: flex;
  justify-content: space-evenly;
  margin: 0;
  padding: .2em 0;
  background: var(--velvet);
  color: var(--paper);
  font: 1.1em / 1.15 var(--font-heading);
  white-space: nowrap;
  clip-path: polygon(0 0, 100% 0, calc(100% - .5em) 50%, 100% 100%, 0 100%, .5em 50%);
}

.tally strong { color: #ffe49a; font-size: 1.2em; font-variant-numeric: lining-nums; }

.pose {
  --block-height: min(100cqh / var(--blocks), (100cqw - 7.6em) / 1.6);
  display: grid;
  grid-auto-flow: column;
  align-items: center;
  justify-content: center;
  gap: .4em;
  container-type: size;
}

.pose > :global(.portrait) { font-size: var(--block-height); }
ul { display: flex; flex-direction: column; margin: 0; padding: 0; }
.want { display: flex; align-items: center; gap: .35em; margin: 0; }

/* Each run's words stand beside its blocks, in a bracket that's never shorter than they are. */
.runs { height: calc(var(--blocks) * var(--block-height)); }

.runs .want {
  flex-basis: 0;
  margin: 1px 0;
  padding-left: .3em;
  border-left: 2px solid var(--velvet);
}

.runs .wording { display: flex; flex-direction: column; }
.runs small { color: inherit; font-size: .85em; line-height: 1; }
.runs strong { font: 700 1em / 1 var(--font-heading); }

.small-print { gap: .25em; padding-top: .4em; border-top: 1px solid var(--velvet); font-size: .9em; }
.sample { flex: none; width: 1.7em; }
.wording::first-letter { text-transform: uppercase; }

.mark {
  display: grid;
  flex: none;
  place-content: center;
  width: 1.15em;
  height: 1.15em;
  border: 1.5px solid #8a7047;
  border-radius: 50%;
  background: var(--paper);
}

.mark :global(svg) { width: .85em; height: .85em; stroke-width: 4; }
.met .mark { border-color: var(--matched); background: var(--matched); color: #fff; }
.runs .met { border-color: var(--matched); }

/* A compact window, as in style.css. */
@media (max-width: 860px), (max-height: 520px) {
  .billboard { gap: .35em; padding: .8em; outline-width: 1px; outline-offset: -.35em; }
  h2 { font-size: 1.35em; }
  .small-print { gap: .15em; font-size: 1em; line-height: 1.05; }
  .sample { display: none; }
}

/* On a low stage, the picture gets a column to itself. */
@container stage (height < 480px) and (width >= 510px) {
  .billboard { grid-template: auto auto minmax(0, 1fr) / 13.5em minmax(0, 1fr); }
  .small-print { gap: .6em; }
  .pose { grid-row: span 3; order: -1; }
}

/* If it's narrow too, there's no room for brackets, and the runs join the rest of the words. */
@container stage (height < 480px) and (width < 510px) {
  .billboard {
    grid-template: repeat(4, auto) / auto minmax(0, 1fr);
    align-items: center;
    gap: .15em .6em;
    padding-block: .6em;
    container-type: size;
  }

  .pose {
    --block-height: min(100cqh / var(--blocks), (100cqw - 12.5em) / 1.6);
    grid-area: 1 / 1 / 5 / 3;
    grid-template: subgrid / subgrid;
    order: -1;
    align-self: stretch;
    gap: inherit;
    container-type: normal;
  }

  .pose > :global(.portrait) { grid-area: 1 / 1 / 5; }
  h2 { grid-area: 1 / 2; font-size: 1.15em; }
  .tally { grid-area: 2 / 2; padding: 0; }
  .runs { grid-area: 3 / 2; gap: 1px; height: auto; }
  .runs .want { margin: 0; padding: 0; border: 0; }
  .runs .wording { flex-direction: row; align-items: baseline; gap: .3em; }
  .runs small { font-size: 1em; }
  .small-print { grid-area: 4 / 2; gap: 1px; padding-top: .25em; }
}
