header {
  display: grid;
  grid-template-columns: 1fr auto 1fr;
  gap: 0 1rem;
  align-items: center;
  padding: 0.25rem 1.5rem;
  min-height: 3.25rem;
}

h1 { margin: 0; color: var(--straw); font: 700 1.3rem var(--font-heading); white-space: nowrap }
.extras { display: flex; justify-content: end }

nav {
  display: flex;
  gap: 0.7rem;
  padding: 0.4rem 1rem;
  background: repeating-linear-gradient(115deg, #9a7a3e 0 4px, #5a4423 4px 6px) center / 100% 4px no-repeat;
}

.stop {
  position: relative;
  display: grid;
  flex: none;
  place-content: center;
  width: 1.85rem;
  height: 1.85rem;
  border: 2px solid #6d5846;
  border-radius: 50%;
  background: var(--cloth);
  color: var(--faded);
  font-size: 0.85rem;
  font-weight: 700;
  text-decoration: none;
}

.stop:hover { border-color: var(--paper) }
.built { border-color: var(--straw); color: var(--straw) }
.gold { border-color: var(--straw); background: var(--straw); color: #261b17 }
.stop[aria-current] { box-shadow: 0 0 0 2px var(--cloth), 0 0 0 4px var(--paper) }
.unbuilt[aria-current] { color: var(--paper) }

/* It hangs over the edge of the picture, so that the bar keeps its height. */
.hanging { --tassel-width: 0.75rem; position: absolute; top: 100%; left: 50%; z-index: 1; translate: -50% }
