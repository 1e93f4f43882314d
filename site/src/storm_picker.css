.storms { display: grid; grid-template-columns: repeat(4, 1fr); gap: 0.4rem; border: 0; box-shadow: none; }

.storms :global([role=tab]) {
  display: grid;
  justify-items: center;
  gap: 0.15rem;
  height: auto;
  margin: 0;
  padding: 0.45rem 0.2rem;
  border: 1px solid var(--border);
  border-radius: var(--radius);
  background: var(--card);
  box-shadow: none;
  font-size: 0.82rem;
}

.storms :global([role=tab][aria-selected=true]) { border-color: var(--ice); background: var(--chosen); }
.outlook { margin: 0.5rem 0 0; padding: 0; color: var(--muted-foreground); }
.outlook p { margin: 0; }
.best { line-height: 1.6rem; }
.best b { color: white; }
