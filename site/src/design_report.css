.judgment { --gap: .4rem }
.chalk-list { display: grid; gap: .5rem; max-height: 20rem; margin: 0; padding: .25rem; overflow-y: auto; list-style: none }
.chalk-list button { width: 100%; text-align: start }
.chalk-note { display: grid; white-space: normal }
.chalk-note b { color: var(--chalk) }
