/* The hint's height is fixed, so that the map never shifts under a drag. */
.map { position: relative; display: grid; grid-template: 2.75rem minmax(0, 1fr) / minmax(0, 1fr) }
.frame { container-type: size; background: var(--fields); overflow: hidden }

/* The sheet is the largest box of the map's shape that fits. The rivers run on past its edges. */
.sheet { position: relative; width: min(100cqw, 100cqh * 4 / 3); aspect-ratio: 4 / 3 }
.sheet > svg { position: absolute; inset: 0; width: 100%; height: 100%; overflow: visible }

/* Lines that are drawn over the town grow more slowly than it does. */
.sheet { --line: calc(1 / sqrt(var(--zoom))); --pin-size: 1 }

/* On a small map the pins would hide the town, until it's zoomed in. */
@container (max-width: 560px) or (max-height: 420px) {
  .sheet { --line: calc(1.8 / sqrt(var(--zoom))); --pin-size: min(0.68 * sqrt(var(--zoom)), 1.1) }
}

.zone { fill: var(--zone) }
.outline { fill: none; stroke: var(--ink); stroke-width: calc(85px * var(--line)); stroke-linejoin: round }
.outline.faint { stroke-width: calc(45px * var(--line)) }

.hint {
  display: flex;
  align-items: center;
  justify-content: center;
  gap: 0.75rem;
  padding: 0 0.75rem;
  border-bottom: 1px solid var(--border);
  background: var(--card);
  color: var(--muted-foreground);
  font-size: 0.875rem;
  line-height: 1.2;
  text-align: center;
}

.hint.refused { color: var(--late) }
