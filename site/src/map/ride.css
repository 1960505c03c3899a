path, circle { fill: none; stroke-linecap: round; stroke-linejoin: round }

.route-edge { stroke: var(--route-edge); stroke-width: calc(230px * var(--line)) }
.route { stroke: var(--kitchen); stroke-width: calc(160px * var(--line)) }
.target { stroke: var(--foreground); stroke-width: calc(70px * var(--line)) }

/* Dots travel along the route for a while, to show which way it's ridden. */
.riders { stroke: var(--route-edge); stroke-width: calc(90px * var(--line)); stroke-dasharray: 0 500 }
@media (prefers-reduced-motion: no-preference) { .riders { animation: ride 0.6s linear 12 } }
@keyframes ride { to { stroke-dashoffset: -500 } }

.ride-card {
  display: flex;
  flex-wrap: wrap;
  justify-content: space-between;
  column-gap: 0.5rem;
  padding: 0.6rem 1rem;
  border-top: 3px solid var(--kitchen);
  background: var(--card);
}

.ride-card h2 { margin: 0; font: inherit; font-weight: 600 }
.ride-card p { margin: 0 }
.ride-card p:not(.verdict) { width: 100% }
.verdict { display: flex; align-items: center; gap: 0.35rem }

/* In a small window it leaves the panel all the room that it can. */
@media (max-width: 820px) or (max-height: 500px) {
  .ride-card { padding: 0.25rem 0.75rem; font-size: 13px; line-height: 1.25 }
}
