path, circle { fill: none; stroke-linecap: round; stroke-linejoin: round }

.route-edge { stroke: var(--route-edge); stroke-width: calc(230px * var(--line)) }
.route { stroke: var(--kitchen); stroke-width: calc(160px * var(--line)) }
.target { stroke: var(--foreground); stroke-width: calc(70px * var(--line)) }

/* Dots travel along the route for a while, to show which way it's ridden. */
.riders { stroke: var(--route-edge); stroke-width: calc(90px * var(--line)); stroke-dasharray: 0 500 }
@media (prefers-reduced-motion: no-preference) { .riders { animation: ride 0.6s linear 12 } }
@keyframes ride { to { stroke-dashoffset: -500 } }

.ride-card {
  position: absolute;
  bottom: 0.75rem;
  left: 0.75rem;
  max-width: calc(100% - 1.5rem);
  padding: 0.4rem 0.8rem 0.6rem;
  border-radius: var(--radius);
  background: var(--card);
  box-shadow: 0 1px 6px #0004;
  pointer-events: none;
}

.ride-card.at-top { top: 0.75rem; bottom: auto }
.ride-card .heading { min-height: 2rem }
.ride-card p { margin: 0 }
.verdict { display: flex; align-items: center; gap: 0.35rem }
