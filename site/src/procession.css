.flag path { fill: #d92f1c; stroke: #fff3d6; stroke-width: 2; stroke-linejoin: round }
.flag text { fill: #fff; font-size: 17px; font-weight: 700; text-anchor: middle }
.pennant { fill: var(--dye) }

@media (prefers-reduced-motion: no-preference) {
  .walking { --gait: stride }
  .cheering .body { animation: hop 0.32s ease-out 12 alternate }
  .pennant, .flag > * { animation: unfurl 0.35s ease-out backwards }
}

@keyframes hop {
  to { translate: 0 -9px }
}

@keyframes unfurl {
  from { scale: 0 }
}
