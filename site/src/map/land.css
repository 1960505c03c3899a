path { fill: none; stroke-linecap: round; stroke-linejoin: round }

.ground { stroke: var(--ground); stroke-width: 1900 }
.green { fill: var(--park); stroke: var(--park); stroke-width: 120 }
.trees { stroke: var(--tree); stroke-width: 300 }
.river { stroke: var(--water); stroke-width: 1500 }
.creek { stroke: var(--water); stroke-width: 900 }
.lake { fill: var(--water) }
.island { fill: var(--ground) }

.curb { stroke: var(--curb); stroke-width: 170 }
.road { stroke: var(--road); stroke-width: 110 }
.curb.avenue { stroke-width: 260 }
.road.avenue, .road.bridge { stroke: var(--avenue); stroke-width: 190 }
.curb.bridge { stroke: var(--ink); stroke-width: 310; stroke-linecap: butt }
.arrows { stroke: var(--arrow); stroke-width: 42 }

.scale path { stroke: var(--arrow); stroke-width: 45 }
.scale-label { --pin-size: 1; color: var(--arrow); font-size: 13px; line-height: 1; pointer-events: none; user-select: none }
.scale-label span { translate: 0 calc(-50% - 3px) }
