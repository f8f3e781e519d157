.pips { gap: .2rem }
.pips i { width: .8rem; height: .65rem; border: 1px solid #6d5f4b; border-radius: 2px; background: var(--primary) }
.pips i.spent { border-style: dashed; background: none }
.pips b { margin-inline-start: .25rem; font-weight: 600 }

/* This has room for its longest sentence, so that the buttons below it stay still. */
.forecast { min-height: 4.2rem }
.about-the-design:empty { position: absolute }
