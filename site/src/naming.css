.pencil { color: var(--muted-foreground); }
.refusal { margin: 0; color: var(--primary); }
