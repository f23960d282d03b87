.message { flex: 1; margin: 0; font-size: 1.06rem; font-weight: 600; line-height: 1.2 }
.alarm { color: var(--weak) }
.advice { color: var(--straw) }
.glad { color: var(--sound) }

.tools { display: flex; gap: 0.15rem }
.send { min-width: 12rem }
.short { display: none }

.crossings { display: flex; flex: none; flex-wrap: wrap; gap: 0.4rem; align-items: center; outline: none }
.tally { margin-inline-end: 0.35rem; color: var(--faded) }
.tag, .unused { height: 2rem; min-height: 0; border-radius: 1rem }
.tag { position: relative; gap: 0.35rem; padding: 0 0.55rem 0 0.7rem; background: #3d2d25; color: var(--paper) }
.tag:hover { background: #554034 }
.tag > svg:first-child { width: 20px; height: 16px }
.tag path { fill: none; stroke: var(--dye); stroke-width: 4; stroke-linecap: round }
.unused { width: 2rem; border: 1.5px dashed #7b6553 }

/* A mark takes no room in its tag, so that a hint moves nothing. */
.tag :global(.mark) { position: absolute; top: -0.5rem; left: -0.05rem; width: 1.25rem; height: 1.25rem }

.working { margin: 0; color: var(--faded); font-size: 1rem; text-wrap: balance }
.working b { padding: 0.05em 0.35em; border-radius: 0.35em; background: var(--dye); color: #1d1411 }

/* Beside all the buttons, a hint or the praise can take three lines, which have to fit in the bar. */
@media (min-width: 901px) and (max-width: 1200px) {
  .advice, .message .glad { display: block; font-size: 0.95rem }
}

/* With room for two lines, a long message doesn't move the buttons below it. */
@media (max-width: 900px) {
  .message { flex-basis: 100%; align-content: center; min-height: 2.4em }
  .tools { margin-inline-end: auto }
}

@media (min-width: 641px) and (max-width: 900px) and (orientation: landscape) {
  .crossings { flex-wrap: nowrap }
  .tag { flex: none }
}

/* Nothing above or below the cable may change its height, or the knots would move under the finger. */
@media (max-width: 640px), (max-width: 900px) and (orientation: portrait) {
  /* Each crossing that's allowed has a cell, made or not, so there are always as many rows. */
  .crossings {
    display: grid;
    grid-template-columns: repeat(auto-fit, 7.25rem);
    grid-auto-rows: 2rem;
    order: 2;
    justify-content: center;
    padding: 0 0.75rem 1rem;
    white-space: nowrap;
  }

  .tally { margin: 0; text-align: center }
  .unused { width: auto }

  .working {
    position: sticky;
    top: 0;
    z-index: 1;
    align-content: center;
    height: 2.9rem;
    padding-inline: 0.5rem;
    background: var(--cloth);
    font-size: 0.88rem;
    text-align: center;
  }
}

@media (max-width: 640px) {
  .message { font-size: 1rem }
  .send, .onward { flex: 1; min-width: 0; white-space: nowrap }
  .send:has(+ .onward) { display: none }
}

/* A hint takes three lines here. If the bar shrank after it, a page that's scrolled to its end would move. */
@media (max-width: 520px) {
  .message { min-height: 3.6em; font-size: 0.95rem }
}

/* Beside tools that are big enough for a finger, there's only room for a word or two. */
@media (max-width: 440px) {
  .send, .onward { gap: 0.25rem; padding-inline: 0 }
  .onward { font-size: 0.9rem }
  .full { display: none }
  .short { display: inline }
}
