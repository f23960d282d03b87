.zenith { stop-color: var(--zenith) }
.horizon { stop-color: var(--horizon) }
.star { fill: #fff; opacity: 0.75 }
.sun { fill: var(--sun) }
.halo { fill: var(--sun); opacity: 0.16 }
.peaks { fill: color-mix(in oklab, var(--land) 56%, var(--horizon)) }
.snow { fill: var(--sun); opacity: 0.7 }
.hills { fill: color-mix(in oklab, var(--land) 80%, var(--horizon)) }
.spurs { fill: var(--land) }
.river { fill: color-mix(in oklab, #8fdce6 60%, var(--horizon)) }

.rock { fill: color-mix(in oklab, var(--land) 22%, #3a281f) }
.ledges { fill: color-mix(in oklab, var(--land) 22%, #55392a) }
.cracks { fill: none; stroke: #000; stroke-opacity: 0.2; stroke-width: 2; stroke-linecap: round }
.turf { fill: var(--turf) }
.tuft { fill: none; stroke: var(--turf); stroke-width: 1.6; stroke-linecap: round }
.pillar { fill: color-mix(in oklab, var(--land) 30%, #b3a594); stroke: #3a2d27; stroke-width: 1.2 }
.wall { fill: color-mix(in oklab, var(--land) 40%, #b98a62) }
.thatch { fill: var(--turf) }
.door { fill: var(--door, #33231c) }

.condor { fill: #1d1826; opacity: 0.75; transform: translate(1210px, 140px) }

@media (prefers-reduced-motion: no-preference) {
  .condor { animation: soar 26s ease-in-out infinite alternate }
}

@keyframes soar {
  50% { transform: translate(1320px, 150px) rotate(7deg) scale(0.85) }
  to { transform: translate(1450px, 112px) rotate(-6deg) scale(0.6) }
}
