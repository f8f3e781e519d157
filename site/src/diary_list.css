form { max-width: none }
.note-field { flex: 1 }
.note-field input { width: 100% }
li > div { flex: 1 1 0; min-width: 0; overflow-wrap: anywhere }
.note { width: fit-content; max-width: 100%; margin-top: .25rem; padding: .4rem .7rem; border-radius: 0 .6rem .6rem; background: var(--muted) }
li { align-items: center; gap: .75rem }
