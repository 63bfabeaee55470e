path { fill: none; stroke: light-dark(#ddd0bd, #3a3232); stroke-width: 40 }
text { fill: var(--foreground); font-weight: 600; text-anchor: middle; dominant-baseline: central; paint-order: stroke; stroke: var(--stone); stroke-width: 0.3em; stroke-linejoin: round }

@media (max-width: 40rem) {
  text { font-size: 1.6em }
}
