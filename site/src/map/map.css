.map { position: relative; container-type: size; background: var(--fields); overflow: hidden }

/* The sheet is the largest box of the map's shape that fits. The rivers run on past its edges. */
.sheet { position: relative; width: min(100cqw, 100cqh * 4 / 3); aspect-ratio: 4 / 3 }
.sheet > svg { position: absolute; inset: 0; width: 100%; height: 100%; overflow: visible }

/* Lines that are drawn over the town grow more slowly than it does. */
.sheet { --line: calc(1 / sqrt(var(--zoom))) }

.zone { fill: var(--zone) }
.outline { fill: none; stroke: var(--ink); stroke-width: calc(85px * var(--line)); stroke-linejoin: round }

.hint {
  position: absolute;
  top: 0.75rem;
  left: 0.75rem;
  display: flex;
  align-items: center;
  gap: 0.75rem;
  max-width: calc(100% - 1.5rem);
  min-height: 2.4rem;
  padding: 0.2rem 0.75rem;
  border-radius: var(--radius);
  background: var(--card);
  box-shadow: 0 1px 4px #0003;
  pointer-events: none;
}

.hint button { margin-right: -0.4rem; pointer-events: auto }
.hint.refused { color: var(--late) }
