/*
All that depends on the window's size is in this sheet. The page has four arrangements.

  wide      From 1061 pixels wide. The masthead, the gorge, the controls, the cable and the details
            fill the window in that order, and the cable runs across the page.
  short     The same, up to 43rem high, with less room for the gorge and the details.
  stacked   Up to 1060 pixels wide. The masthead and the details take two rows each.
  tall      Up to 640 pixels wide, or up to 900 in portrait. This is stacked too, but the cable runs
            down the page, with the sum above it and the controls at the foot of the window.

These have to change together:

  - The condition for tall, and is_arranged_tall in src/bench.stet, which turns the drawing.
    test/arrangements.sh checks that they're the same.
  - Any width or height here, and `windows` in src/helpers/windows.tests, which the tests try.
  - The height of the controls, and the size and number of the message's lines. A bar that grew
    with its words would move the knots.

The sheets in src come after this one, so a rule that overrides one of theirs names a parent too.
*/

/* The frame, as it is when the page is wide. */

.page {
  display: flex;
  flex-direction: column;
  height: 100dvh;
  min-height: 40rem;

  /* The browser would scroll to follow a message or a cord that has shifted, and so move the knots. */
  overflow-anchor: none;
}

.game { display: flex; flex: 1; flex-direction: column; min-height: 0 }
.bench-frame { display: flex; flex: 0 1 auto; min-height: 0; max-height: max(49dvh, 19rem); padding: 0 1.25rem }

/* There are two bars. The controls are the message and the buttons, and the details are the tags and the sum. */
.bar {
  display: flex;
  flex: none;
  gap: 0.5rem 1.5rem;
  align-items: center;
  justify-content: space-between;
  width: min(100%, 84rem);
  height: 3.6rem;
  margin-inline: auto;
  padding: 0.5rem 1.5rem;
}

/* The controls, from the widest window to the narrowest. */

.controls .message { flex: 1; margin: 0; font-size: 1.06rem; line-height: 1.2 }
.controls .tools { display: flex; gap: 0.15rem }
.controls .send { min-width: 12rem }
.controls .short { display: none }

/* Beside all the buttons, a hint or the praise can take three lines, which have to fit in the bar. */
@media (min-width: 901px) and (max-width: 1200px) {
  .controls .advice, .controls .glad { display: block; font-size: 0.95rem }
}

@media (max-width: 1060px) {
  .controls { column-gap: 0.5rem }
}

/* The message takes a row of its own. With room for two lines, a long one doesn't move the buttons. */
@media (max-width: 900px) {
  .controls { flex-wrap: wrap; height: 6.6rem }
  .controls .message { flex-basis: 100%; align-content: center; min-height: 2.4em }
  .controls .tools { margin-inline-end: auto }
}

/* There's room for only one main button, so the one that leads on takes the place of Send. */
@media (max-width: 640px) {
  .controls .message { font-size: 1rem }
  .controls .send, .controls .onward { flex: 1; min-width: 0; white-space: nowrap }
  .controls .send:has(+ .onward) { display: none }
}

/* A hint takes three lines here. If the bar shrank after it, a page that's scrolled to its end would move. */
@media (max-width: 520px) {
  .controls .message { min-height: 3.6em; font-size: 0.95rem }
}

/* Beside tools that are big enough for a finger, there's only room for a word or two. */
@media (max-width: 440px) {
  .controls .send, .controls .onward { gap: 0.25rem; padding-inline: 0 }
  .controls .onward { font-size: 0.9rem }
  .controls .full { display: none }
  .controls .short { display: inline }
}

/* Short. The cable's numbers need the height more than the details or the gorge does. */
@media (min-width: 1061px) and (max-height: 43rem) {
  .details { height: 3rem }

  /* The foot of the gorge is cropped, so that the procession stays in view. */
  .game .scene { min-height: 11rem; overflow: clip }
  .scene > svg { bottom: -2vw; height: min(100% + 2vw, 25vw) }
  .scene hgroup { padding-top: 0.4rem }
  .scene h2 { font-size: 1.4rem }
  .scene .story { margin: 0; font-size: 0.92rem }
}

/* Stacked. With its extra rows, the page scrolls in a short window before the cable gets tiny. */
@media (max-width: 1060px) {
  .page { min-height: 46rem }
  .page > header { grid-template-columns: 1fr auto; padding-inline: 0.75rem }
  .page > header nav { grid-area: 2 / span 2; gap: 0; justify-content: space-between; padding-inline: 0 }
  .page > header .stop { width: min(1.85rem, 7vw); height: min(1.85rem, 7vw); font-size: 0.8rem }
  .details { flex-direction: column; justify-content: center; height: 5rem; padding-inline: 0.75rem }
}

/* In the narrowest stacked windows that aren't tall, the tags keep to their one row. */
@media (min-width: 641px) and (max-width: 900px) and (orientation: landscape) {
  .details .crossings { flex-wrap: nowrap }
  .details .tag { flex: none }
}

/* Tall. Nothing above or below the cable may change its height, or the knots would move under the finger. */
@media (max-width: 640px), (max-width: 900px) and (orientation: portrait) {
  :root { scroll-padding-block: 3rem 8rem }
  .page { height: auto; min-height: 100dvh }
  .bar { gap: 0.4rem 0.5rem; padding-inline: 0.75rem }

  .game .scene { flex: none; min-height: 0; padding-bottom: max(7.6rem, 24vw) }
  .scene > svg { height: max(9.4rem, 30vw) }
  .scene h2 { font-size: 1.45rem }
  .scene .story { font-size: 0.92rem }

  /* The details are parted, with the sum above the cable and the tags below it. */
  .details { display: contents }

  .details .working {
    position: sticky;
    top: 0;
    z-index: 1;
    align-content: center;
    height: 2.9rem;
    padding-inline: 0.5rem;
    background: var(--cloth);
    font-size: 0.88rem;
    text-align: center;
  }

  .bench-frame { order: 1; max-height: none; padding: 0 0.4rem 0.75rem }

  /* Each crossing that's allowed has a cell, made or not, so there are always as many rows. */
  .details .crossings {
    display: grid;
    grid-template-columns: repeat(auto-fit, 7.25rem);
    grid-auto-rows: 2rem;
    order: 2;
    justify-content: center;
    padding: 0 0.75rem 1rem;
    white-space: nowrap;
  }

  .details .tally { margin: 0; text-align: center }
  .details .unused { width: auto }

  .controls {
    position: sticky;
    bottom: 0;
    z-index: 1;
    order: 3;
    height: auto;
    min-height: 3.6rem;
    margin-top: auto;
    border-top: 1px solid #4b392e;
    background: #1d1411;
  }
}
