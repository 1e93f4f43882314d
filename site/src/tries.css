section {
  grid-column: 1 / -1;
  display: grid;
  grid-template-columns: minmax(0, 1fr);
  gap: 0.8rem;
  padding: clamp(0.75rem, 3vw, 1.4rem);
  border-radius: 14px;
  outline: none;
  background: var(--card);
}

header { display: flex; flex-wrap: wrap; align-items: end; gap: 0.6rem 2rem; }
hgroup { flex: 1 1 22rem; }
h2, p { margin: 0; }
label { display: flex; align-items: center; gap: 0.6rem; white-space: nowrap; }
select { width: auto; border-color: var(--strong-border); }
.no-tries { padding: 1.4rem 1rem; border: 1px dashed var(--strong-border); border-radius: var(--radius); color: var(--soft-foreground); text-align: center; }

/* The storms' names stay in view, however long the list is. */
.tries { overflow: visible; }
.tries :global(thead) { position: sticky; top: 0; z-index: 1; }
.tries :global(:is(tr, button)) { scroll-margin-top: 1.5rem; }

.tries :global(tr) { --row-background: var(--card); outline-offset: -2px; }
.tries :global(tr[aria-current]) { --row-background: var(--chosen); }
.tries :global(tr > *) { padding: 0.5rem 0.3rem; background: var(--row-background); }
.tries :global(tr > :first-child) { width: 9.5rem; padding-left: 0.6rem; }
.tries :global(tr > :nth-child(2)) { white-space: normal; }
.tries :global(tr > :nth-child(n + 3)) { width: 5.6rem; text-align: center; }

.heading { display: flex; flex-wrap: wrap; align-items: center; gap: 0.2rem 0.4rem; }
.pin { color: var(--muted-foreground); }
.pin[aria-pressed=true] { color: var(--primary); }
.pin[aria-pressed=true] :global(svg) { fill: currentColor; }
.refusal { margin-bottom: 0.3rem; color: var(--primary); }
.badge { background: var(--ice); color: #08202b; }

/* It's clipped so that a pile of accents can't cover the buttons above it. */
.given-name {
  flex-basis: 100%;
  min-width: 0;
  overflow: clip;
  overflow-clip-margin: 0.3rem;
  font: 1.05rem/1.3 var(--font-heading);
  white-space: pre-wrap;
  overflow-wrap: anywhere;
}

ol, li { margin: 0; }
ol { padding-left: 1.2rem; color: var(--soft-foreground); }
li::marker { color: var(--muted-foreground); }

.result {
  display: grid;
  place-content: center;
  justify-items: center;
  gap: 0;
  width: 100%;
  height: 3.2rem;
  padding: 0;
  font-size: 0.7rem;
}

.result b, .worst b { font: 1.3rem/1.2 var(--font-heading); font-variant-numeric: lining-nums; }
.result small, .worst small { display: none; color: var(--muted-foreground); font-size: inherit; }
.result:has(.blank) { border: 1px dashed var(--strong-border); }
.result:has(.blank):not(:hover) { background: none; }
.highest { border: 1px solid var(--primary); }
.highest b { display: flex; align-items: center; gap: 0.2rem; color: var(--primary); }
.highest b :global(svg) { width: 0.9rem; height: 0.9rem; }
.blank { color: var(--muted-foreground); }

/* Each try becomes a card, with its four scores in a row. */
@media (max-width: 900px) {
  .tries :global(:is(table, tbody)) { display: block; min-width: 0; }
  .tries :global(thead) { display: none; }

  .tries :global(tr) {
    display: grid;
    grid-template-columns: repeat(4, minmax(0, 1fr));
    align-items: center;
    gap: 0.4rem 0.2rem;
    height: auto;
    padding: 0.7rem 0.25rem;
    border-top: 1px solid var(--border);
    background: var(--row-background);
  }

  .tries :global(tbody tr > :nth-child(n)) { display: block; width: auto; height: auto; padding: 0; border: 0; box-shadow: none; }
  .tries :global(tr > :first-child) { grid-area: 1 / 1 / 2 / 4; }
  .tries :global(tr > :nth-child(2)) { grid-column: 1 / -1; }
  .tries :global(tr > :last-child) { grid-area: 1 / 4; }
  .result { align-content: start; height: 4.2rem; padding: 0.35rem 0 0; }
  .result small, .worst small { display: inline; }
}
