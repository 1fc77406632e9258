@import "stet/look";

/* Ink blue on warm paper. Red, amber and green are kept for clashes, changes and agreements. */
@palette { color: #2f4a7c; gray: warm }

:root { --font-heading: "Iowan Old Style", "Palatino Linotype", Palatino, Georgia, "Liberation Serif", serif }
.brand { font-family: var(--font-heading); font-size: 1.25rem }

.sign-in { width: 100%; max-width: 24rem; margin-inline: auto }
.signed-out { visibility: hidden }
.sign-in-again { width: 26rem; border: 0; background: none; box-shadow: none }
.sign-in-again[open] { display: grid; gap: 1rem }
.sign-in-again > .row { order: -1 }
.sign-in-again::backdrop { background: var(--background) }
fieldset[name=code] { display: contents }

.tiles { display: grid; gap: 1rem; grid-template-columns: repeat(auto-fill, minmax(min(100%, 19rem), 1fr)) }
.tile { display: grid; gap: .5rem; align-content: start; color: inherit; text-decoration: none; overflow-wrap: anywhere }
.tile > * { margin: 0 }
a.tile:hover { border-color: var(--primary) }

.seats { display: grid; gap: 1rem; grid-template-columns: repeat(auto-fit, minmax(min(100%, 14rem), 1fr)); padding: 0; list-style: none }
.seat { display: grid; gap: .75rem; align-content: start; margin: 0; overflow-wrap: anywhere }
.seat > header { display: flex; align-items: center; justify-content: space-between; min-height: 2rem }
.seat :is(h3, p) { margin: 0 }
.seat.vacant { border-style: dashed; background: none; box-shadow: none }
