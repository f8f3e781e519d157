.elevation { max-height: max(26rem, 100dvh - 14rem) }

.picked { --outline: var(--primary); pointer-events: none }
.in-hand { --outline: #1f8a4c; --tint: #c9f0d2d9; pointer-events: none }
.in-hand.hovering { --dashes: 6 4 }
.in-hand.spoiling { --outline: #b86e00; --tint: #ffe2a8cc }
.in-hand.refused { --outline: #c92f24; --tint: #ffd0c9b3 }

figcaption { gap: .25rem 1rem; margin: 0; padding: .5rem .75rem; font-size: .8rem }
figcaption span { display: flex; align-items: center; gap: .35rem }
i { width: 1.3rem; height: .8rem; border: 1px solid #6d5f4b; border-radius: 2px; background: var(--strain) }
i.fresh { border-bottom: 4px solid var(--fresh-mortar) }

.whose-loads { max-width: none; margin: 0; padding: .35rem .75rem; color: var(--muted-foreground); font-size: .85rem }
.whose-loads.previewed { background: var(--primary); color: var(--primary-foreground) }
