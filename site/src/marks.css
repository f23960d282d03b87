/* A press goes through a mark to whatever is under it. */
.mark { color: #1d1411; pointer-events: none }
.can_stay :global(svg) { fill: var(--sound) }
.must_change :global(svg) { fill: #ff9d3c }
