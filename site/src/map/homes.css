.home { fill: none; stroke-linecap: round }
.served { stroke: var(--served); stroke-width: 175 }
.left_out { stroke: var(--left-out); stroke-width: 140 }
.late { fill: var(--late) }
.missed { fill: var(--road); stroke: var(--missed); stroke-width: 75 }

.swatch { width: 0.9rem; height: 0.9rem; flex: none }
