.handle, .adder {
  position: relative;
  display: grid;
  place-content: center;
  min-height: 0;
  padding: 0;
  border-radius: 50%;
  line-height: 1;
  cursor: grab;
  touch-action: none;
  user-select: none;
}

/* The target is larger than what's drawn. */
.handle::before, .adder::before { content: ""; position: absolute; inset: -7px; border-radius: 50% }

.handle {
  width: 24px;
  height: 24px;
  border: 2px solid var(--card);
  background: var(--ink);
  color: var(--card);
  font-size: 11px;
  font-weight: 700;
  box-shadow: 0 1px 4px #0006;
}

.handle:hover, .handle.chosen { box-shadow: 0 0 0 3px var(--ink) }
.handle.refused { background: var(--late); box-shadow: 0 0 0 3px var(--late) }

.adder {
  width: 15px;
  height: 15px;
  border: 1.5px solid var(--ink);
  background: var(--card);
  color: var(--ink);
  font-size: 12px;
}

.adder:hover { background: var(--ink); color: var(--card) }
.see-through:not(:hover, :focus-visible, .unused) { opacity: 0.3 }
.adder.unused { opacity: 0; pointer-events: none }

/* A cut-out's handles are about 33 m wide, so that they leave its homes in view at any zoom. */
.slight { --size: clamp(5px, var(--sheet-width) * var(--zoom) / 120, 15px); width: var(--size); height: var(--size) }
.slight { min-width: 0; border-width: 1px; box-shadow: none; font-size: var(--size) }
.slight::before { inset: -5px }
