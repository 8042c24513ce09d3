@import "stet/look";

@palette { color: #7a2e5c; gray: warm }

:root {
  --font-size: 15px;
  --font-heading: "Iowan Old Style", "Palatino Linotype", Palatino, Georgia, "Liberation Serif", serif;
  --font-code: ui-monospace, Menlo, Consolas, "Liberation Mono", monospace;
  --amber: #e09a2d;
  --right: light-dark(#2f7d55, #62c793);
  --miss: light-dark(#c0432e, #f28b78);
  --wash: color-mix(in oklab, var(--amber) 9%, var(--card));
}

h1 { font-size: 2.1rem; overflow-wrap: anywhere }
h2 { font-family: var(--font-heading); font-size: 1.5rem }
.alert { max-width: none }
dialog p { overflow-wrap: anywhere }
.brand { font-family: var(--font-heading); font-size: 1.25rem; color: var(--primary-text) }
.short { max-width: 28rem }

/* This holds the screen that's under a contest's tabs. */
.sections { gap: 1.5rem }
.sections > section { display: grid; grid-template-columns: minmax(0, 1fr); gap: 0.25rem; border-top: 1px solid var(--border) }
.sections header { display: flex; flex-wrap: wrap; gap: 0.5rem; align-items: center }
.sections header > :first-child { margin-inline-end: auto }
tr:has(.you) { --row-background: var(--wash) }

/* This is a vial's code, in a table or a sentence. */
.code { padding: 0.15em 0.45em; border-radius: 0.3em; background: var(--muted); font-family: var(--font-code); font-weight: 600 }
.code.odd { background: color-mix(in oklab, var(--amber) 35%, var(--card)) }

/* These are fields side by side, which wrap on a phone. */
.fields { display: grid; gap: 1rem; grid-template-columns: repeat(auto-fit, minmax(11rem, 1fr)) }

.problem { display: grid; justify-items: center; gap: 1rem; padding: 12vh 1rem; text-align: center }
.problem h1 { font-size: 1.5rem }

.lobby { max-width: 27rem; padding-top: 8vh }
.lobby > .brand { display: flex; gap: 0.5rem; align-items: center; justify-content: center; font-size: 1.9rem; font-weight: 600; text-decoration: none }
.sign-in { width: 100%; max-width: 24rem; margin-inline: auto }
.welcome { display: grid; justify-items: center; gap: 0.35rem; padding-block: 0.75rem; text-align: center; --vial-width: 3.5rem }
.welcome h1 { margin-top: 0.75rem; font-size: 1.6rem }
.signed-out { visibility: hidden }
.sign-in-again { width: 26rem; border: 0; background: none; box-shadow: none }
.sign-in-again[open] { display: grid; gap: 1rem }
.sign-in-again > .row { order: -1 }
.sign-in-again::backdrop { background: var(--background) }

@media print { .screen-only { display: none } }
