section {
  display: grid;
  grid-template-columns: minmax(0, 1fr) 25.6rem;
  gap: 1.2rem 2.4rem;
  outline: none;
}

.figures { display: grid; align-content: start; gap: 1rem; }
hgroup p { margin: 0; color: var(--ice); font-size: 0.75rem; letter-spacing: 0.1em; text-transform: uppercase; }
h2 { margin: 0; font: 1.6rem/1.2 var(--font-heading); }

dl { display: flex; flex-wrap: wrap; gap: 0.6rem 2.2rem; margin: 0; }
dt { color: var(--muted-foreground); font-size: 0.8rem; font-weight: normal; }
dd { margin: 0; font-size: 1.25rem; }

figure { margin: 0; }
figure svg { display: block; width: 100%; height: 11rem; shape-rendering: crispEdges; }
figure path { stroke: var(--soft-foreground); stroke-dasharray: 4 4; vector-effect: non-scaling-stroke; }
.inside { fill: white; }
.hours { display: flex; justify-content: space-between; }
.hours, figcaption { margin-top: 0.3rem; color: var(--muted-foreground); font-size: 0.78rem; }

ol { display: grid; align-content: center; gap: 0.6rem; margin: 0; padding: 0; list-style: none; }
li { display: flex; align-items: start; gap: 0.8rem; margin: 0; }
li button { flex: none; font-variant-numeric: tabular-nums; }
li p { margin: 0.15rem 0 0; font: 1.02rem/1.3 var(--font-heading); }

@media (max-width: 640px) {
  dl { display: grid; grid-template-columns: 1fr 1fr; }
}

@media (max-width: 1000px) {
  section { grid-template-columns: minmax(0, 1fr); }
}
