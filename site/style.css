@import "stet/look";

@palette { color: #e8b64c; gray: warm }

:root {
  --font-heading: "Iowan Old Style", "Palatino Linotype", Palatino, Georgia, "Liberation Serif", serif;
  --cloth: #261b17;
  --paper: #f7edd8;
  --faded: #c0ad96;
  --straw: #e8b64c;
  --sound: #a5d37c;
  --weak: #ff8f78;
}

body { background: var(--cloth) }

.dye-red { --dye: #de5d48 }
.dye-gold { --dye: #e6bb55 }
.dye-blue { --dye: #659fd6 }
.dye-green { --dye: #7fb464 }
.dye-white { --dye: #eee3cd }

.page {
  display: flex;
  flex-direction: column;
  height: 100dvh;
  min-height: 40rem;
  background: var(--cloth);
  color: var(--paper);

  /* The browser would scroll to follow a message or a cord that has shifted, and so move the knots. */
  overflow-anchor: none;
}

.game { display: flex; flex: 1; flex-direction: column; min-height: 0 }

/* A bar's height doesn't follow its words, or the knots would move under the pointer. */
.bar {
  display: flex;
  flex: none;
  gap: 0.5rem 1.5rem;
  align-items: center;
  justify-content: space-between;
  width: min(100%, 84rem);
  height: 3.6rem;
  margin-inline: auto;
  padding: 0.5rem 1.5rem;
}

.bench-frame { display: flex; flex: 0 1 auto; min-height: 0; max-height: max(49dvh, 19rem); padding: 0 1.25rem }
.lost { display: grid; flex: 1; gap: 1.5rem; place-content: center; justify-items: center }

/* In a short window the cable's numbers need the height more than this bar or the scene does. */
@media (min-width: 1061px) and (max-height: 43rem) {
  .details { height: 3rem }
}

/* The masthead and the details take two rows here, so a short window scrolls before the cable gets tiny. */
@media (max-width: 1060px) {
  .page { min-height: 46rem }
  .controls { column-gap: 0.5rem }
  .details { flex-direction: column; justify-content: center; height: 5rem; padding-inline: 0.75rem }
}

/* The message takes a row of its own here. */
@media (max-width: 900px) {
  .controls { flex-wrap: wrap; height: 6.6rem }
}

/* Here the cable runs down the page, and the controls stay in reach at the bottom. */
@media (max-width: 640px), (max-width: 900px) and (orientation: portrait) {
  .page { height: auto; min-height: 100dvh }
  .bar { gap: 0.4rem 0.5rem; padding-inline: 0.75rem }
  .details { display: contents }
  .bench-frame { order: 1; max-height: none; padding: 0 0.4rem 0.75rem }

  .controls {
    position: sticky;
    bottom: 0;
    z-index: 1;
    order: 3;
    height: auto;
    min-height: 3.6rem;
    margin-top: auto;
    border-top: 1px solid #4b392e;
    background: #1d1411;
  }

  :root { scroll-padding-block: 3rem 8rem }
}
