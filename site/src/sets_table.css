.chosen { display: inline-grid; grid-template-columns: repeat(3, minmax(2.5rem, auto)); gap: 0.25rem; line-height: 1.2; text-align: center }
.chosen > span { display: grid }
.chosen small { font-family: var(--font-code) }
.chosen data { font-weight: 600 }
.chosen .muted { font-weight: 400 }
.standing { display: inline-grid; gap: 0.15rem; justify-items: start }
button[aria-pressed=true] { box-shadow: inset 0 0 0 2px var(--primary) }

/* Each action has a column, whichever of the others a set has. */
.actions { display: inline-grid; grid-template-columns: repeat(3, 2rem); justify-items: center; vertical-align: middle }
.retire { grid-column: 1 }
.correct { grid-column: 2 }
.strike { grid-column: 3 }
