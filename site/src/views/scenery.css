polyline, path { fill: none; stroke-linecap: round; stroke-linejoin: round }
.pew { stroke: light-dark(#dccbb4, #3b3230); stroke-width: 420 }
.posy { fill: light-dark(#e7b3bf, #7c5560); stroke: light-dark(#a9bd98, #4c5e45); stroke-width: 70 }
.dais { fill: light-dark(#e8ddcd, #2d2727) }
.garland { stroke: light-dark(#9db38b, #55694b); stroke-width: 330 }
.blossoms { stroke: light-dark(#f6dbe0, #c79aa6); stroke-width: 190; stroke-dasharray: 0 290 }
.runner-edge { stroke: light-dark(#d9b9bd, #5c4349); stroke-width: 1500; stroke-linecap: butt }
.runner { stroke: var(--runner); stroke-width: 1380; stroke-linecap: butt }
.front { fill: light-dark(#f8ecec, #4c3a41); stroke: var(--gold); stroke-width: 40 }
.wall { stroke: light-dark(#a8957d, #7b6c60); stroke-width: 200; stroke-linecap: butt }
.door { stroke: light-dark(#a8957d, #7b6c60); stroke-width: 80 }
