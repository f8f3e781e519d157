li { flex-wrap: wrap }
li > div { flex: 1 1 14rem; min-width: 0 }

/* A name is only ever plain text, so it can't imitate this. */
.address { width: fit-content; max-width: 100%; margin-block: .15rem; white-space: normal; overflow-wrap: anywhere }
