.help { width: min(36rem, 100% - 1.5rem); max-width: none; background: #32241e; color: var(--paper) }
h2 { outline: none; color: var(--straw); font: 700 1.6rem var(--font-heading) }
ul { display: grid; gap: 0.7rem; margin: 0; padding: 0; list-style: none; color: var(--faded); font-size: 1rem }
b { color: var(--paper) }
