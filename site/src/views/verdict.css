.verdict { display: flex; flex-wrap: wrap; align-items: center; gap: 0.5rem 1.5rem }
.words { flex: 1 1 22rem }
h2 { margin: 0; font-size: 1.4rem }
.words p { margin: 0.15rem 0 0; color: var(--muted-foreground) }
dl { display: flex; gap: 1.25rem; margin: 0 }
dt { color: var(--muted-foreground); font-size: 0.78rem; white-space: nowrap }
dd { margin: 0; color: var(--foreground); font-size: 1.15rem; font-weight: 600; font-variant-numeric: tabular-nums }
.short dt, .short dd { color: var(--destructive) }
