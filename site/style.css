@import "stet/look";

@palette { color: #9a5420; gray: warm }

:root {
  --font-heading: "Iowan Old Style", "Palatino Linotype", Palatino, Georgia, serif;
  --water: light-dark(#6fb1d2, #2b5b7c);
}

.brand { font-family: var(--font-heading) }
.me { display: flex; align-items: center; gap: .5rem; color: inherit; text-decoration: none }

/* A picture of the site, with its controls beside it, or under it on a narrow screen. */
.worksite { display: grid; grid-template-columns: minmax(0, 1fr); gap: 1.25rem; align-items: start }
@media (width >= 56rem) { .worksite { grid-template-columns: minmax(0, 1fr) 21rem } }

.sign-in { width: 100%; max-width: 24rem; margin-inline: auto }
.signed-out { visibility: hidden }
.sign-in-again { width: 26rem; border: 0; background: none; box-shadow: none }
.sign-in-again[open] { display: grid; gap: 1rem }
.sign-in-again > .row { order: -1 }
.sign-in-again::backdrop { background: var(--background) }
fieldset[name=code] { display: contents }
