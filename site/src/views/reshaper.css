.handle { outline: 0; cursor: grab }
.reach { fill: transparent }
.knob { fill: var(--primary); stroke: var(--card); stroke-width: 0.15em }
.handle text { fill: var(--primary-foreground); font-weight: 600; text-anchor: middle; dominant-baseline: central }
.handle:hover .reach, .handle:focus-visible .reach { fill: color-mix(in srgb, var(--ring) 30%, transparent) }
.new-corner .knob { fill: var(--card); stroke: var(--primary-text); stroke-width: 0.08em }
.new-corner text { fill: var(--primary-text) }

@media (max-width: 40rem) {
  .handle > * { scale: 1.8 }
}
