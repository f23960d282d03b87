path { fill: none; stroke-linecap: round; stroke-linejoin: round }
.ties { stroke: #e3c37c; stroke-opacity: 0.6; stroke-width: 1 }
.rail { stroke: #e3bd68; stroke-width: 4 }
.rail.lay { stroke: #8a6526; stroke-dasharray: 1.2 5; stroke-linecap: butt }
.strand { stroke: var(--dye) }
.fraying { stroke: #f0d493; stroke-width: 1.3 }
