.knot { cursor: pointer; outline: none; touch-action: manipulation; -webkit-tap-highlight-color: transparent }
rect { fill: transparent }
circle { fill: #3d2d25; stroke: #8f7862; stroke-width: 1.2 }
path { fill: none; stroke: #d5c3aa; stroke-width: 1.6; stroke-linecap: round }

.crossed circle { fill: none; stroke: var(--paper); scale: 1.15 }
.crossed path { display: none }

.knot:focus-visible > :not(rect) { scale: 1.5; stroke: #fff }

@media (hover: hover) {
  .knot:hover > :not(rect) { scale: 1.5; stroke: #fff }
}

.knot circle.beacon { fill: none; stroke: #fff; stroke-width: 3; scale: 1 }

@media (prefers-reduced-motion: no-preference) {
  circle, path { transition: scale 0.15s }
  .beacon { animation: beckon 0.7s ease-in-out infinite alternate }
}

@keyframes beckon {
  to { scale: 1.3; opacity: 0.4 }
}
