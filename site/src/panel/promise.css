.chart { width: 100% }
.chart text { fill: var(--muted-foreground); font-size: 9px }
.promise { stroke: var(--ink); stroke-width: 1.2; stroke-dasharray: 3 2 }

.served { fill: var(--served) }
.late { fill: var(--late) }
.missed { fill: var(--missed) }
.left_out { fill: var(--left-out); opacity: 0.55 }

/* The slider spans the chart's 2 to 15 minutes, so that its thumb stays under the dashed line. */
.slider { margin: 0 0 0 calc(100% * 42 / 336 - 8px); width: calc(100% * 260 / 336 + 16px) }
