@import "stet/look";

@palette { color: #9a5420; gray: warm }

:root {
  --font-heading: "Iowan Old Style", "Palatino Linotype", Palatino, Georgia, serif;
  --water: #5a9fc4;
  --stone: #dccfb4;
  --fresh-mortar: #3d76a3;
}

/* The state of a chalked stone, and the slate that it's drawn on. */
:root { --slate: #ffffff }
.is-built, .is-ready { --chalk: #17703c }
.is-waiting { --chalk: #1f5c8c }
.is-later { --chalk: #56504a }
.is-blocked { --chalk: #b3261c }
@media (prefers-color-scheme: dark) {
  :root { --slate: #161a28 }
  .is-built, .is-ready { --chalk: #8fe3ab }
  .is-waiting { --chalk: #9fd0f5 }
  .is-later { --chalk: #d6d2ca }
  .is-blocked { --chalk: #ff9d94 }
}

.strain-light { --strain: var(--stone) }
.strain-heavy { --strain: #f0bd55 }
.strain-critical { --strain: #ee8a5a }

/* A name or a note may be one long word. */
h1, h2, p, .person { overflow-wrap: anywhere }
hgroup { min-width: 0 }

/* Stet draws initials and unsaved text, so those can't be a UserText. */
.avatar, .draft dd, #notices p, #notices span { overflow: clip }
.draft dd, #notices span { padding: .15em .07em .05em }
#notices span { display: inline-block; max-width: 100% }

.brand { font-family: var(--font-heading) }
.person { display: flex; align-items: center; gap: .5rem; color: inherit; text-decoration: none }
.byline { display: flex; flex-wrap: wrap; align-items: center; gap: .15rem .5rem }
.byline p { min-width: 0; margin: 0 }
.person .wide-only { max-width: 10rem; padding-block: .3em; overflow: hidden; text-overflow: ellipsis; white-space: nowrap }

/* A picture of the site, with its controls beside it, or under it on a narrow screen. */
.worksite { display: grid; grid-template-columns: minmax(0, 1fr); gap: 1.25rem; align-items: start }
@media (width >= 56rem) {
  .worksite { grid-template: auto 1fr / minmax(0, 1fr) 21rem }
  .beside { grid-row: span 2 }
}
@media (width < 56rem) { .beside:has(> .ready) { display: contents } }

.beside .card { --gap: .6rem; padding: 1rem }
.beside h2 { display: flex; align-items: center; gap: .5rem }
.beside h2 small { font: .875rem var(--font-sans) }
.framed { margin: 0; border: 1px solid var(--border); border-radius: var(--radius); background: var(--card); overflow: hidden }
.unsaved { width: min(100% - 2rem, 71rem); margin-inline: auto }
.unsaved:has(button) { padding-bottom: 2rem }

.sign-in { width: 100%; max-width: 24rem; margin-inline: auto }
.signed-out { visibility: hidden }
.sign-in-again { width: 26rem; border: 0; background: none; box-shadow: none }
.sign-in-again[open] { display: grid; gap: 1rem }
.sign-in-again > .row { order: -1 }
.sign-in-again::backdrop { background: var(--background) }
fieldset[name=code] { display: contents }
