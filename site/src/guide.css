.field-note { display: flex; gap: 0.6rem; margin: 0; color: var(--soft-foreground); }
.field-note :global(svg) { flex: none; margin-top: 0.2rem; color: var(--primary); }

.guide { width: min(40rem, 100vw - 1.5rem); max-width: none; color: var(--soft-foreground); }
header { display: flex; align-items: center; justify-content: space-between; }
h2, b { margin: 0; color: white; }
dl { display: grid; grid-template-columns: minmax(5rem, auto) 1fr; align-items: baseline; gap: 0.4rem 1rem; }
dt { color: var(--primary); font-weight: 600; }
dt, dd { margin: 0; }
