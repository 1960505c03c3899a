/* The bars' heights are fixed, so that the map never shifts under a drag. */
.map { --bar: 2.75rem; display: grid; grid-template: var(--bar) minmax(0, 1fr) var(--bar) / minmax(0, 1fr) }
.frame { position: relative; container-type: size; background: var(--fields) }

/* The map's buttons are in the bar under it, where they can't cover a handle. */
.foot { display: flex; align-items: center; gap: 0.4rem; padding: 0 7.5rem 0 0.75rem; border-top: 1px solid var(--border); background: var(--card) }
.frame :global(.zoomable-buttons) { top: 100%; bottom: auto; height: var(--bar); align-items: center }

/* On a narrow map a ride's buttons take two lines each, and so stop short of the zoom buttons. */
.foot button { flex: 0 1 auto; min-width: 0; padding: 0 0.6rem; line-height: 1.05; white-space: normal }

/* A pan that follows the keys is instant, so that the next key measures where it ended. */
.frame :global(.zoomable-picture:focus-within) { transition: none }

/* The margin has room for a handle at the map's very edge. The rivers run on through it. */
.margin { --margin: 15px; padding: var(--margin) }

/* The sheet is the largest box of the map's shape that fits. */
.sheet {
  --sheet-width: min(100cqw - 2 * var(--margin), (100cqh - 2 * var(--margin)) * 4 / 3);
  position: relative;
  width: var(--sheet-width);
  aspect-ratio: 4 / 3;
}

.sheet > svg { position: absolute; inset: 0; width: 100%; height: 100%; overflow: visible }

/* Lines that are drawn over the town grow more slowly than it does. */
.sheet { --line: calc(1 / sqrt(var(--zoom))); --pin-size: 1 }

/* On a small map the pins would hide the town, until it's zoomed in. */
@container (max-width: 560px) or (max-height: 420px) {
  .margin { --margin: 11px }
  .sheet { --line: calc(1.8 / sqrt(var(--zoom))); --pin-size: min(0.68 * sqrt(var(--zoom)), 1.1) }
}

.zone { fill: var(--zone); fill-rule: evenodd }
.outline { fill: none; stroke: var(--ink); stroke-width: calc(85px * var(--line)); stroke-linejoin: round }
.outline.faint { stroke-width: calc(45px * var(--line)) }

/* A line as thick as the boundary's would hide the homes in so small a curve. */
.cut-out { fill: none; stroke: var(--ink); stroke-width: calc(55px * var(--line)); stroke-linejoin: round }
.cut-out.faint { stroke-width: calc(30px * var(--line)) }

.cut-out-numbers { color: var(--ink); font-size: 13px; font-weight: 700; line-height: 1; pointer-events: none; user-select: none }
.cut-out-numbers span { translate: 0 -14px; text-shadow: 0 0 2px var(--card), 0 0 2px var(--card), 0 0 3px var(--card) }

.hint {
  display: flex;
  align-items: center;
  justify-content: center;
  gap: 0.75rem;
  padding: 0 0.75rem;
  border-bottom: 1px solid var(--border);
  background: var(--card);
  color: var(--muted-foreground);
  font-size: 0.875rem;
  line-height: 1.2;
  text-align: center;
}

.hint.refused { color: var(--late) }
