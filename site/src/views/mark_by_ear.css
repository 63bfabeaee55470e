.taps { display: grid; grid-template-columns: 2fr 2fr 1.4fr; gap: 0.5rem }
.tap { min-height: 4rem; white-space: normal; touch-action: manipulation }
.stopwatch { margin: 0; font-size: 2rem; font-variant-numeric: tabular-nums; text-align: center }

/* The list has one height, so that the buttons stay under the finger as it grows. */
.marks { height: 7rem; margin: 0; padding: 0.5rem 0.75rem; list-style: none; overflow-y: auto; border-radius: var(--radius); background: var(--muted) }
