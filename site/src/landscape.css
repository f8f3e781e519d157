.landscape { display: block; width: 100%; user-select: none; background: linear-gradient(#a9d3ee, #fbf1da) }
@media (prefers-color-scheme: dark) { .landscape { background: linear-gradient(#141d38, #40395a) } }

rect { shape-rendering: crispEdges }
.sun { fill: light-dark(#ffe9a3, #e6e4d4) }
.cloud { fill: light-dark(#ffffffcc, #ffffff1a) }
.far-hills { fill: light-dark(#cfdfc8, #2f3850) }
.near-hills { fill: light-dark(#b4cda2, #29393f) }
.house { opacity: .75 }
.wall { fill: light-dark(#f7efdd, #4b4a58) }
.thatch { fill: light-dark(#bd8f6c, #2a2531) }
.window { fill: light-dark(#8f8270, #ffd479) }
.earth { fill: light-dark(#6b5039, #3a2d23) }
.turf { fill: light-dark(#6f9a4f, #3f5c38) }
.water { fill: var(--water) }
.ripple { fill: none; stroke: #ffffff80; stroke-width: 2; stroke-linecap: round }

.rulers rect { fill: var(--muted) }
.rulers text { fill: var(--foreground); font-size: 14px; text-anchor: middle }
.course-number { stroke: var(--background); stroke-width: 3; paint-order: stroke }
@media (width < 40rem) { .rulers text { font-size: 21px } }
