svg { cursor: crosshair; outline-offset: -2px }
polyline { fill: none; stroke: light-dark(#e6c6cb, #5c4349); stroke-width: 1400; stroke-linejoin: round }
.preview { opacity: 0.45 }
circle { fill: var(--primary) }
