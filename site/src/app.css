main {
  display: grid;
  grid-template-columns: minmax(0, 1fr) 27rem;
  align-items: start;
  gap: 1rem 1.6rem;

  /* A short window gets a narrower page, so that the picture and its controls fit together. */
  max-width: clamp(70rem, 150dvh + 10rem, 104rem);
  margin: 0 auto;
  padding: 1.1rem 1.5rem 2rem;
}

header { grid-column: 1 / -1; display: flex; flex-wrap: wrap; align-items: center; gap: 0.4rem; }
hgroup { flex: 1 1 22rem; }
h1 { margin: 0; font-size: 1.9rem; }
hgroup p { margin: 0; }

.theater, .desk { display: grid; grid-template-columns: minmax(0, 1fr); gap: 0.7rem; }
.theater { outline: none; }
.desk { gap: 1rem; }

.report {
  grid-column: 1 / -1;
  display: grid;
  gap: 2rem;
  padding: clamp(1rem, 3vw, 1.4rem);
  border-radius: 14px;
  background: var(--card);
}

/* The caption has room for its longest sentence, so that the controls below it don't jump. */
.window { --caption-height: 4rem; overflow: hidden; border-radius: 14px; }

@media (max-width: 640px) {
  .window { --caption-height: 8rem; }
  header { gap: 0.4rem 0; }
  header > :global(button) { gap: 0.25rem; padding-inline: 0.45rem; font-size: 0.78rem; }
}

@media (max-width: 1000px) {
  main { grid-template-columns: minmax(0, 1fr); padding: 0.9rem 0.75rem 2rem; }
}
