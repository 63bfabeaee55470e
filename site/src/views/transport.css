.transport { display: flex; flex-wrap: wrap; align-items: center; gap: 0.25rem 0.4rem }
.play { min-width: 5.5rem }
.clock { min-width: 4.2rem; margin-left: 0.4rem; font-size: 1.15rem; font-weight: 600; font-variant-numeric: tabular-nums }
.sounding { flex: 1 1 12rem; overflow: hidden; color: var(--muted-foreground); text-overflow: ellipsis; white-space: nowrap }
