path { fill: none; stroke: var(--changed); stroke-linejoin: round }

.polygon { stroke-width: calc(90px * var(--line)) }
.corners { fill: var(--card); stroke-width: 60 }
.changed { stroke: var(--foreground); stroke-width: calc(55px * var(--line)) }
.dropped { stroke-width: calc(75px * var(--line)) }
