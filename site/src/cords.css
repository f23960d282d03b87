.twists {
  fill: var(--dye);
  stroke: color-mix(in oklab, var(--dye) 48%, #1a0f08);
  stroke-width: 1.1;
  stroke-linejoin: round;
}

.sheen { stroke: #fff; stroke-opacity: 0.26; stroke-width: 2.5; stroke-linecap: round }

.unit circle { fill: #1d1411; fill-opacity: 0.82 }
.unit text { fill: var(--paper); font-size: 14.5px; font-weight: 700 }
.frail circle { fill: var(--paper); fill-opacity: 1 }
.frail text { fill: #a3210f }

.spare path { opacity: 0.45 }
.spare .frail circle { fill-opacity: 0.8 }
.spent .twists { filter: drop-shadow(0 0 3px #000) }
.spent circle { fill: color-mix(in oklab, var(--dye) 35%, #1d1411); fill-opacity: 1 }
.spent text { fill: var(--paper); opacity: 0.75; text-decoration: line-through }
