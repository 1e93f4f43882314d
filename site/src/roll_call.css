h2 { margin: 0; }
p { margin: 0.2rem 0 0; color: var(--muted-foreground); }
svg { display: block; width: calc(100% - 1rem); height: 6.5rem; margin: 0.3rem auto 0; cursor: pointer; }
path { stroke: var(--primary); stroke-width: 3; vector-effect: non-scaling-stroke; }
input { display: block; width: 100%; margin: 0; }
.ends { display: flex; justify-content: space-between; font-size: 0.8rem; }
b { color: white; }

/* Gaps narrower than a pixel would shimmer. */
@media (max-width: 1000px) {
  rect { width: 1px; shape-rendering: crispEdges; }
}
