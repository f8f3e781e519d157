.pips { gap: .2rem }
.pips i { width: .8rem; height: .65rem; border: 1px solid #6d5f4b; border-radius: 2px; background: var(--primary) }
.pips i.spent { border-style: dashed; background: none }
.pips b { margin-inline-start: .25rem; font-weight: 600 }

.widths { display: flex; gap: .35rem }
.widths button { flex-basis: 1rem; height: 2.25rem; border: 1px solid #6d5f4b; border-radius: 4px; background: var(--stone); color: #2b2216; font-weight: 600; text-align: center; justify-content: center }
.widths button[aria-pressed=true] { background: #fff8e6; box-shadow: 0 0 0 3px var(--primary) }

/* This has room for its longest sentence, so that the buttons below it stay still. */
.verdict { min-height: 4.2rem }
.arrows { gap: .25rem }
.about-the-design:empty { position: absolute }
