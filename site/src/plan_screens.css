form { max-width: none }

/* Each box is under its own span of the picture. */
.spans { display: grid; grid-template-columns: repeat(20, minmax(0, 1fr)); gap: 2px; padding-inline: 5% }
.spans input { width: 100%; height: 2rem; margin: 0 }
.spans input:not(:checked) { background: var(--water) }
