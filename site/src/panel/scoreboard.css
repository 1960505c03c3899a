dl { display: grid; grid-template-columns: 1fr 1fr; gap: 0.5rem; margin: 0 }
dt { display: flex; align-items: center; gap: 0.35rem; color: var(--foreground); white-space: nowrap }
dd { margin: 0; font-weight: 650; font-variant-numeric: tabular-nums }

.score { display: flex; justify-content: space-between; gap: 0 0.25rem; padding: 0 0.6rem; font-size: 0.9rem }

.late, .missed {
  flex-direction: column-reverse;
  padding-block: 0.5rem;
  border-radius: var(--radius);
  background: color-mix(in srgb, currentColor 9%, transparent);
  font-size: 1rem;
}

.late dd, .missed dd { color: inherit; font-size: 2.1rem; line-height: 1.15 }
.late { color: var(--late) }
.missed { color: var(--missed) }

.coverage { min-height: 2lh; margin: 0.6rem 0.6rem 0; font-size: 0.9rem }
