/* The chart is as wide as the slider's travel, so that the thumb stays under its bar. */
.chart { width: calc(100% - 12px); margin-inline: 6px }
.chart rect { fill: var(--changed); opacity: 0.55 }
.chart rect.exact { fill: var(--served) }
.chart rect.chosen { opacity: 1 }
.chart text { fill: var(--muted-foreground); font-size: 9px; text-anchor: end }

section.comparison { gap: 0.75rem; --code-max-height: 18rem }

.outcome, .fitting {
  margin: 0;
  padding: 0.6rem 0.75rem;
  border-radius: var(--radius);
  background: color-mix(in srgb, var(--changed) 14%, transparent);
  font-weight: 600;
}

.outcome.exact { background: color-mix(in srgb, var(--served) 20%, transparent) }
.fitting { background: color-mix(in srgb, var(--advice) 14%, transparent) }

.figures, .unholed { margin: 0 }
