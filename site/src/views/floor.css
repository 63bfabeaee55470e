text { text-anchor: middle; dominant-baseline: central }
.place { fill: none; stroke: var(--input); stroke-width: 25; stroke-dasharray: 70 70 }
.room polyline { fill: none; stroke: var(--primary-text); stroke-width: 35; stroke-dasharray: 110 90 }
.room text { fill: var(--primary-text); font-variant-numeric: tabular-nums }
.train { fill: var(--soft); stroke: var(--strong); stroke-width: 50; stroke-linejoin: round; paint-order: stroke }
.finale .train { fill: #fffefa }
.seam { fill: none; stroke: var(--strong); stroke-width: 20; stroke-linejoin: round; opacity: 0.35 }
.body { fill: var(--strong); stroke: #fff; stroke-width: 45 }
.bouquet { fill: #fff; stroke: #86a173; stroke-width: 50 }
.number { fill: #fff; font-size: 370px; font-weight: 600; font-family: inherit }
.name { fill: var(--foreground); font-weight: 600 }
.name.after { text-anchor: start }
.name.before { text-anchor: end }
.name, .room text { paint-order: stroke; stroke: var(--stone); stroke-width: 0.25em; stroke-linejoin: round }
.room text { stroke: var(--runner); stroke-width: 0.7em }

@media (max-width: 40rem) {
  .floor { height: 14rem }
  .name, .room text { font-size: 1.6em }
}
