.chalk { cursor: pointer }
.chalk:focus:not(:focus-visible) { outline: none }
.chalk text { fill: var(--chalk); font-size: 13px; font-weight: 600; text-anchor: middle }
.chalk-line { fill: var(--slate); fill-opacity: .6; stroke: var(--chalk); stroke-width: 1.5 }
.chalk:hover .chalk-line { fill-opacity: .9 }

/* Each state has its own kind of line, as well as its own color. */
.is-ready .chalk-line { stroke-width: 3 }
.is-waiting .chalk-line { stroke-width: 2; stroke-dasharray: 9 4 }
.is-later .chalk-line { stroke-dasharray: 2 4 }
.is-blocked .chalk-line { stroke-width: 2; stroke-dasharray: 10 3 2 3 }
.is-built .chalk-line, .over-stone .chalk-line { fill-opacity: 0 }

.chalk.counted .chalk-line { fill: var(--chalk); fill-opacity: 1 }
.chalk.counted text { fill: var(--slate) }

.over-stone { pointer-events: none }
.concerned { --outline: #c92f24; --tint: #f2564a33 }
.seal circle { fill: var(--chalk); stroke: var(--slate) }
.seal text { fill: var(--slate); font-size: 11px; font-weight: 700; text-anchor: middle }

/* A phone draws the picture at half size, so the signs grow and the words go. */
@media (width < 40rem) {
  .chalk text { font-size: 24px; translate: 0 4px }
  .state-word { display: none }
  .seal > * { scale: 1.4 }
}
