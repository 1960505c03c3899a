.map { position: relative; container-type: size; background: var(--fields); overflow: hidden }

/* The sheet is the largest box of the map's shape that fits. The rivers run on past its edges. */
.sheet { position: relative; width: min(100cqw, 100cqh * 4 / 3); aspect-ratio: 4 / 3 }
.sheet > svg { position: absolute; inset: 0; width: 100%; height: 100%; overflow: visible }

.zone { fill: var(--zone) }
.outline { fill: none; stroke: var(--ink); stroke-width: calc(85px / sqrt(var(--zoom))); stroke-linejoin: round }
