.field-note { display: grid; color: var(--muted-foreground) }
.field-note > * { grid-area: 1 / 1 }
.field-note > .unseen { visibility: hidden }
