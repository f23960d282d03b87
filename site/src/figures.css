.llama { --wool: #faf1e0; --leg: #e6d8bf; --poncho: #d6452f }
.cria { --wool: #c98f5a; --leg: #b07a48; --poncho: #3fb0a4 }
.banner { --poncho: #e8a52e }
.piper { --poncho: #2f9d94 }
.weaver { --poncho: #d8407a }
.drummer { --poncho: #d6452f }
.child { --poncho: #5b9be0 }

.wool { fill: var(--wool) }
.poncho { fill: var(--poncho) }
.stripe { fill: none; stroke: #fff3d6; stroke-width: 2 }
.skin { fill: #b9784b }
.hat { fill: #f1e3c4 }
.eye { fill: #2a1a12 }
.tassel, .cloth { fill: #e8407a }
.pole { stroke: #e8cf9a; stroke-width: 1.6 }
.cane { fill: #f0d48c }
.bundle { fill: #e8a52e }
.skirt { fill: #22203a }
.drum { fill: #f3e4c2; stroke: #8a4a24; stroke-width: 2 }
.leg { stroke: var(--leg, #2a1d1a); stroke-width: 3; stroke-linecap: round }

/* The procession sets --gait to `stride` while it's walking. */
@media (prefers-reduced-motion: no-preference) {
  .leg { animation: var(--gait, none) 0.28s ease-in-out infinite alternate }
  .leg.other { animation-direction: alternate-reverse }
}

@keyframes stride {
  from { rotate: -24deg }
  to { rotate: 24deg }
}
