.widths { display: flex; gap: .35rem }
.widths button { flex-basis: 1rem; height: 2.25rem; border: 1px solid #6d5f4b; border-radius: 4px; background: var(--stone); color: #2b2216; font-weight: 600; text-align: center; justify-content: center }
.widths button[aria-pressed=true] { background: #fff8e6; box-shadow: 0 0 0 3px var(--primary) }

.arrows { gap: .25rem }
.cell { fill: transparent; stroke: var(--foreground); stroke-opacity: .06; cursor: crosshair }
