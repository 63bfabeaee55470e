.verdict, .piece { display: flex; flex-wrap: wrap; align-items: center; gap: 0.5rem 1.5rem }
.words { flex: 1 1 22rem }
h2 { margin: 0; font-size: 1.4rem }
.words p { margin: 0.15rem 0 0; color: var(--muted-foreground) }
dl { display: flex; gap: 1.25rem; margin: 0 }
dt { color: var(--muted-foreground); font-size: 0.78rem; white-space: nowrap }
dd { margin: 0; color: var(--foreground); font-size: 1.15rem; font-weight: 600; font-variant-numeric: tabular-nums; white-space: nowrap }
.short dt, .short dd { color: var(--destructive) }

/* With two pieces, each has a row, and their figures line up. */
.piece { flex-basis: 100%; row-gap: 0.25rem }
.piece .words { flex-basis: 18rem; font-size: 0.9rem }
.piece dl { flex-wrap: wrap; gap: 0 0.75rem; width: min(100%, 22rem) }
.piece dl > div { min-width: 4rem }
.piece dd { font-size: 1rem }
