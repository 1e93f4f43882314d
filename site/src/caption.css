.caption {
  display: flex;
  align-items: center;
  gap: 0.2rem 1rem;
  min-height: var(--caption-height);
  padding: 0.4rem 1.1rem;
  background: var(--card);
  color: var(--soft-foreground);
}

p { flex: 1; margin: 0; }
b { color: white; }
small { width: 9.5rem; color: var(--muted-foreground); text-align: right; }

@media (max-width: 640px) {
  .caption { flex-direction: column; align-items: start; padding-block: 0.6rem; }
  p { font-size: 0.82rem; }
  small { width: auto; }
}
