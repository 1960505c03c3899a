.suggestions > li { padding-block: 0.35rem }
.suggestions[aria-busy="true"] { opacity: 0.5 }
.suggestions { transition: opacity 0.15s 0.1s }

.effects { display: flex; gap: 0.9rem; color: var(--muted-foreground); font-size: 0.9rem }
.effect { display: inline-flex; align-items: center; gap: 0.3rem }
.effect.better { color: var(--foreground); font-weight: 600 }
