.zero { background: none; color: var(--muted-foreground) }
