.verdict {
  display: flex;
  flex-wrap: wrap;
  align-items: center;
  gap: 0.2rem 0.9rem;
  min-height: var(--caption-height);
  padding: 0.4rem 1.1rem;
  background: linear-gradient(90deg, #40304a, var(--card));
}

.verdict > div { flex: 1 1 12rem; }
h2 { display: flex; flex-wrap: wrap; align-items: center; gap: 0 0.6rem; font-size: 1.05rem; }
h2, p { margin: 0; }
.score { font: 2.8rem/1 var(--font-heading); font-variant-numeric: lining-nums; color: var(--primary); }
.reason { color: var(--soft-foreground); }

.stars, .stars span { display: inline-flex; gap: 0.1em; color: #64789c; }
.stars .won { color: var(--primary); }
.won :global(svg) { fill: currentColor; }
