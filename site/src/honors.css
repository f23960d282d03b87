/* There's always room for both, or a win could wrap the title and move the knots. */
.honors { display: flex; gap: 0.2rem; align-items: center; width: 2.5rem; margin: 0 }

.medal {
  display: grid;
  flex: none;
  place-content: center;
  width: 1.4rem;
  height: 1.4rem;
  border: 2px solid var(--straw);
  border-radius: 50%;
  background: var(--cloth);
  color: var(--straw);
}

.medal :global(svg) { width: 0.9rem; height: 0.9rem; stroke-width: 3 }
.gold { background: var(--straw); color: var(--cloth) }
.gold :global(svg) { fill: currentColor; stroke-width: 1 }

.tassel { display: block; width: var(--tassel-width, 0.9rem) }
.wool { fill: #f0506e; stroke: var(--paper); stroke-width: 1; stroke-linejoin: round }
.strands { stroke: #7d1730; stroke-width: 1 }
.string { stroke: var(--straw); stroke-width: 2 }
