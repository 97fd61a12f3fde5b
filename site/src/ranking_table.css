.ranked-line { display: flex; align-items: baseline; gap: .6rem }
.rank { flex: none; min-width: 1.1rem; color: var(--muted-foreground); font-variant-numeric: tabular-nums }
.catches { display: inline-flex; align-items: center; gap: .5rem }
.catches b { min-width: 2ch }
.track { display: flex; width: 4.5rem; height: .5rem; border-radius: .25rem; background: var(--secondary) }
.bar { border-radius: inherit; background: var(--catch) }
