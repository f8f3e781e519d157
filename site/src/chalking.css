.slate { max-height: max(26rem, 100dvh - 14rem) }
.chalk-in-hand { --outline: var(--primary); pointer-events: none }
.chalk-in-hand.hovering { --dashes: 6 4 }
figcaption { gap: .25rem 1rem; margin: 0; padding: .5rem .75rem; font-size: .8rem }

/* This has room for its longest sentence, so that the buttons below it stay still. */
.hint { min-height: 3rem }
