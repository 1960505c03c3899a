path { fill: none; stroke-linecap: round; stroke-linejoin: round }

.halo { stroke: var(--card); stroke-width: calc(220px * var(--line)) }
.arrow { stroke: var(--advice); stroke-width: calc(110px * var(--line)) }
.preview { stroke: var(--advice); stroke-width: calc(85px * var(--line)); stroke-dasharray: 200 200 }
.preview.given-back { fill: var(--advice); fill-opacity: 0.35 }
