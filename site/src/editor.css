section { display: grid; grid-template-columns: minmax(0, 1fr); gap: 0.45rem; outline: none; }
h2, p { margin: 0; }
.lead, .bare, .word, .usage { color: var(--muted-foreground); }
.bare { padding: 1rem; border-radius: var(--radius); background: var(--card); text-align: center; }

.rule {
  flex: 1;
  display: grid;
  grid-template-columns: auto minmax(0, 9fr) minmax(0, 10fr);
  align-items: center;
  gap: 0.25rem 0.35rem;
  min-width: 0;
}

.rule select { height: 1.9rem; min-height: 0; padding-block: 0; padding-left: 0.5rem; border-color: var(--strong-border); font-size: 0.82rem; }
.word { font-size: 0.82rem; text-align: right; white-space: nowrap; }
.word:first-child { padding: 0.1rem 0.4rem; border-radius: 1rem; }

/* This matches the name tag of the bird that is acting on it. */
.in-use .word:first-child { background: white; color: #111827; }

.outcome { grid-column: 2 / -1; display: flex; align-items: center; gap: 0.2rem; }
.outcome select { width: auto; color: var(--primary); font-weight: 600; }
.usage { flex: 1; font-size: 0.75rem; line-height: 1.1; text-align: right; }

.add { border: 1px dashed var(--border); }
.runs { display: flex; flex-wrap: wrap; gap: 0.45rem; margin-top: 0.3rem; }
.runs :global(button) { flex: 1 1 10rem; height: 2.9rem; padding-inline: 0.4rem; font-weight: 600; }
.runs .primary { font-size: 1rem; }
.stale, .borrowed { color: var(--primary); font-size: 0.82rem; }
.stale { text-align: center; }
.borrowed button { font-size: inherit; text-decoration: underline; }

/* A phone gives the fields the row's whole width, with the rest on a line above them. */
@media (max-width: 460px) {
  .rule { grid-template-columns: 2rem minmax(0, 1fr) minmax(0, 1.2fr) 2rem; }
  .outcome { display: contents; }
  .word:first-child { grid-area: 1 / 1 / 2 / 3; justify-self: start; }
  .usage { grid-area: 1 / 3; }
  .outcome button { grid-area: 1 / 4; }
  .rule > select { grid-column: span 2; }
  .outcome select { grid-column: 2 / -1; width: 100%; }
}
