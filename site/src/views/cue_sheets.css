.sheet { display: grid; grid-template-columns: minmax(0, 1fr); gap: 1rem; --row-background: var(--card) }
.sheet > p { margin: 0 }
header { padding-bottom: 0.9rem; border-bottom: 3px double var(--gold); text-align: center }
header p { margin: 0; color: var(--primary-text); font-family: var(--font-heading); font-size: 1.1rem; font-style: italic }
h2 { margin: 0; font-size: 2rem }
h3 { margin: 0; font-size: 1.25rem }
.break { padding: 0.35rem 0.75rem; border-left: 3px solid var(--gold); font-weight: 600 }
footer, .who small { color: var(--muted-foreground); font-size: 0.8rem }
.who { display: grid; min-width: 6rem }
.unbroken { white-space: nowrap }

@media screen {
  .sheet { padding: clamp(1rem, 4vw, 2.5rem); border: 1px solid var(--border); border-radius: 4px; background: var(--card); box-shadow: 0 2px 12px #0000000f }
}

@media print {
  /* The rows of a table reach a little past its sides. */
  .sheet { display: block; padding-inline: 0.75rem }
  .sheet > * + *, .sheet > p { margin-block: 1rem }
  .two-pieces > * + *, .two-pieces > p { margin-block: 0.5rem }
  h3, h3 + p { break-after: avoid }
  .sheet + .sheet { break-before: page }
}
