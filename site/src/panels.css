/* The message and the buttons get their sizes in arrangements.css. */
.message { font-weight: 600 }
.alarm { color: var(--weak) }
.advice { color: var(--straw) }
.glad { color: var(--sound) }

.crossings { display: flex; flex: none; flex-wrap: wrap; gap: 0.4rem; align-items: center; outline: none }
.tally { margin-inline-end: 0.35rem; color: var(--faded) }
.tag, .unused { height: 2rem; min-height: 0; border-radius: 1rem }
.tag { position: relative; gap: 0.35rem; padding: 0 0.55rem 0 0.7rem; background: #3d2d25; color: var(--paper) }
.tag:hover { background: #554034 }
.tag > svg:first-child { width: 20px; height: 16px }
.tag path { fill: none; stroke: var(--dye); stroke-width: 4; stroke-linecap: round }
.unused { width: 2rem; border: 1.5px dashed #7b6553 }

/* A mark takes no room in its tag, so that a hint moves nothing. */
.tag :global(.mark) { position: absolute; top: -0.5rem; left: -0.05rem; width: 1.25rem; height: 1.25rem }

.working { margin: 0; color: var(--faded); font-size: 1rem; text-wrap: balance }
.working b { padding: 0.05em 0.35em; border-radius: 0.35em; background: var(--dye); color: #1d1411 }
