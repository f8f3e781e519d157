ol { display: grid; gap: .6rem; margin: 0; padding: 0; list-style: none }
ol:empty { display: none }
.burden { display: grid; grid-template-columns: auto 1fr auto; gap: .2rem .5rem; align-items: baseline; width: 100%; text-align: start }
.gauge { grid-column: 1 / -1; height: .4rem; border-radius: 1rem; background: var(--muted); overflow: hidden }
.gauge span { display: block; height: 100%; background: var(--strain); transition: width .3s }
.as-of-today { margin: 0; font-size: .85rem }
