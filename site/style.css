@import "stet/look";

@palette { color: #3d348b; gray: warm }

:root {
  --font-size: 14px;

  /* The land. */
  --fields: light-dark(#dde5cc, #161d1b);
  --ground: light-dark(#ece6d8, #212428);
  --park: light-dark(#cfe2b6, #20352a);
  --tree: light-dark(#b3d095, #2b4836);
  --water: light-dark(#aed4e6, #183a52);
  --road: light-dark(#ffffff, #3b4047);
  --avenue: light-dark(#fdf0c4, #57533f);
  --curb: light-dark(#d3cbb8, #1a1c20);
  --arrow: light-dark(#6d6759, #b2b6bd);

  /* The plan. */
  --ink: light-dark(#2b2560, #d9d4ff);
  --zone: light-dark(#ffffff66, #b9b1ff14);
  --kitchen: #ffb52e;
  --advice: light-dark(#a21caf, #f0abfc);
  --route-edge: #5c3a00;
  --changed: light-dark(#d9660b, #ffa24d);
  --served: light-dark(#5a9e7c, #4fa57d);
  --late: light-dark(#dc2f2f, #ff6b61);
  --missed: light-dark(#1467d6, #62b0ff);
  --left-out: light-dark(#a9a293, #5b6068);
}

.app { display: grid; grid-template: auto minmax(0, 1fr) / minmax(0, 1fr); height: 100dvh }

.app > header {
  display: flex;
  align-items: center;
  gap: 0.5rem;
  padding: 0.5rem 1rem;
  border-bottom: 1px solid var(--border);
}

.app h1 { margin: 0; font-size: 1.1rem; white-space: nowrap }
.app > main { display: grid; grid-template-columns: minmax(0, 1fr) min(25rem, 48%) }
.town-name { margin: 0 auto 0 0; color: var(--muted-foreground) }

/* A ride's card takes its room from the foot of the panel, so that nothing shifts as it comes and goes. */
.side { display: grid; grid-template: minmax(0, 1fr) auto / minmax(0, 1fr); min-height: 0; border-left: 1px solid var(--border) }

.app aside {
  display: flex;
  flex-direction: column;
  gap: 1rem;
  padding: 1rem;
  overflow-y: auto;
  scrollbar-gutter: stable;
}

.app aside > * { flex: none }

/* A section's title, with its value or its button at the other end. */
.heading { display: flex; align-items: center; justify-content: space-between; gap: 0.5rem; font-weight: 600 }
.heading h2 { margin: 0; font: inherit }
.heading output { color: var(--primary-text); font-variant-numeric: tabular-nums }

.tools { display: flex; flex-direction: column; gap: 1.25rem; padding: 0 }
.tools .stack { --gap: 0.4rem }
.note { margin: 0; color: var(--muted-foreground); font-size: 0.9rem }

.rows { margin: 0; padding: 0; list-style: none }
.rows > li { display: flex; align-items: center; gap: 0.6rem; min-height: 2.4rem; margin: 0 }
.rows > li + li { border-top: 1px solid var(--border) }
.rows .grow { flex: 1; min-width: 0 }

/* A ride's card is at the bottom of the window too, and so is Stet's notice that a save has failed. */
.toasts.raised { --toasts-inset: auto 1rem 6rem auto }

/* On a narrow screen the map stays at the top, and the panel scrolls under it. */
@media (max-width: 820px) and (orientation: portrait) {
  .app > main { grid-template: min(2.75rem + 96vw, 54dvh) minmax(0, 1fr) / minmax(0, 1fr) }
  .side { border-left: 0; border-top: 1px solid var(--border) }
  .app aside { gap: 0.75rem; padding: 0.75rem }
}

@media (max-width: 560px) {
  .app > header { gap: 0; padding: 0.25rem 0 0.25rem 0.75rem }
  .app h1 { margin-right: auto; font-size: 1rem; line-height: 1.1; white-space: normal }
  .town-name { display: none }
}
