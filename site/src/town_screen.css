.towers { display: grid; grid-template-columns: repeat(auto-fill, minmax(min(19rem, 100%), 1fr)); gap: 1.25rem; padding: 0; list-style: none }
.card { position: relative; display: block; height: 100%; padding: 0; overflow: hidden; color: inherit; text-decoration: none }
.card:hover { border-color: var(--primary) }
.stack { --gap: .4rem; padding: 1rem; overflow-wrap: anywhere }
progress { width: 100% }
.thumbnail { aspect-ratio: 11 / 6 }
.badge { position: absolute; inset: .75rem auto auto .75rem; background: var(--card) }
