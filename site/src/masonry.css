text { font-size: 12.5px; text-anchor: middle; font-variant-numeric: tabular-nums }

.block { fill: var(--strain, var(--stone)); stroke: #6d5f4b; stroke-width: 1.2; transition: fill .2s }
.shade-1 { fill: color-mix(in srgb, var(--strain, var(--stone)) 94%, black) }
.shade-2 { fill: color-mix(in srgb, var(--strain, var(--stone)) 85%, white) }
.stone { cursor: pointer }
.stone:focus:not(:focus-visible) { outline: none }
.stone text { fill: #2b2216 }
.stone-number { font-weight: 700 }
.mortar { fill: var(--fresh-mortar); shape-rendering: crispEdges }

.failing { --strain: #f2564a }
.outline { fill: var(--tint, none); stroke: var(--outline); stroke-width: 3; stroke-dasharray: var(--dashes, none) }
.bracket { fill: none; stroke: var(--foreground); stroke-width: 3; stroke-linejoin: round }
.plumb { fill: #2b2216; stroke: white; stroke-width: 2; paint-order: stroke }

.ground-load { fill: #f6e9cf }
.ground-load text { font-size: 14px; font-weight: 600 }

.goal { stroke: var(--foreground); stroke-width: 1.5; stroke-dasharray: 6 6; opacity: .45 }
.goal-label { fill: var(--foreground); font-size: 14px; opacity: .8 }

.belfry { opacity: .35 }
.belfry.raised { opacity: 1 }
.timber { fill: light-dark(#74492a, #a9764c); fill-rule: evenodd }
.roof { fill: #a8442f }
.bell { fill: #dca62f; stroke: #7c5510; stroke-width: 2; transform-origin: 72px -92px }

/* A phone draws the picture at half size, so the numbers grow and the percentages go. */
@media (width < 40rem) {
  .stone text { font-size: 22px; translate: 0 4px }
  .percent { display: none }
  .ground-load text { font-size: 19px }
  .goal-label { font-size: 22px }
}

@media (prefers-reduced-motion: no-preference) {
  .raised .bell { animation: ring 1.6s ease-in-out 6 }
}

@keyframes ring { 25% { rotate: 14deg } 75% { rotate: -14deg } }
