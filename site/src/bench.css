.bench {
  display: block;
  width: 100%;
  margin-inline: auto;
  text-anchor: middle;
  user-select: none;
  -webkit-user-select: none;
}

.bench :global(text) { dominant-baseline: central }

.column { --tone: var(--sound) }
.column.weak { --tone: var(--weak) }
.ground { fill: #fff; fill-opacity: 0.035 }
.weak .ground { fill: #e8432c; fill-opacity: 0.24 }
.ordinal { fill: var(--faded); font-size: 14px }
.summed .ground { stroke: var(--paper); stroke-opacity: 0.3; stroke-width: 1.2 }
.stopped .ground { stroke: var(--weak); stroke-opacity: 1; stroke-width: 2.5 }
.stopped .ordinal { fill: #fff; font-weight: 700 }
.stop-flag { fill: #d92f1c; stroke: var(--paper); stroke-width: 1.3; stroke-linejoin: round }

.strength { fill: var(--tone); font-size: 21px; font-weight: 700 }
.track { fill: #000; fill-opacity: 0.45 }
.filled { fill: var(--tone) }
.notch { fill: var(--paper) }
.load { fill: var(--faded); font-size: 14px }
.weak .load { fill: var(--paper) }

.outer-lane { fill: var(--straw); fill-opacity: 0.07; pointer-events: none }
.share { fill: var(--faded); font-size: 14px }
.share.double { fill: var(--straw); font-size: 18px; font-weight: 700 }

.cords { pointer-events: none }
.shortfall { stroke: var(--weak); stroke-width: 3; stroke-dasharray: 2 8; stroke-linecap: round }
.beam { fill: #7b5536; stroke: #3a2616; stroke-width: 1.5 }

@media (prefers-reduced-motion: no-preference) {
  .ground { transition: fill 0.3s, fill-opacity 0.3s }
  .filled { transition: width 0.4s }
}
