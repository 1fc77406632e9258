@import "stet/look";

/* Ink blue on warm paper. Red, amber and green are kept for clashes, changes and agreements. */
@palette { color: #2f4a7c; gray: warm }

:root { --font-heading: "Iowan Old Style", "Palatino Linotype", Palatino, Georgia, "Liberation Serif", serif }
.brand { font-family: var(--font-heading); font-size: 1.25rem }

.sign-in { width: 100%; max-width: 24rem; margin-inline: auto }
.signed-out { visibility: hidden }
.sign-in-again { width: 26rem; border: 0; background: none; box-shadow: none }
.sign-in-again[open] { display: grid; gap: 1rem }
.sign-in-again > .row { order: -1 }
.sign-in-again::backdrop { background: var(--background) }
fieldset[name=code] { display: contents }

.tiles { display: grid; gap: 1rem; grid-template-columns: repeat(auto-fill, minmax(min(100%, 19rem), 1fr)) }
.tile { display: grid; gap: .5rem; align-content: start; color: inherit; text-decoration: none; overflow-wrap: anywhere }
.tile > * { margin: 0 }
a.tile:hover { border-color: var(--primary) }

.seats { display: grid; gap: 1rem; grid-template-columns: repeat(auto-fit, minmax(min(100%, 14rem), 1fr)); padding: 0; list-style: none }
.seat { display: grid; gap: .75rem; align-content: start; margin: 0; overflow-wrap: anywhere }
.seat > header { margin: 0; display: flex; align-items: center; justify-content: space-between; min-height: 2rem }
.seat :is(h3, p) { margin: 0 }
.seat.vacant { border-style: dashed; background: none; box-shadow: none }

.pair { display: grid; gap: 1rem; grid-template-columns: 1fr 1fr }

/* The piece's screen. window_width.stet follows these widths. */
.workbench { display: grid; gap: 1.25rem; grid-template-columns: minmax(0, 1fr) 24rem; align-content: start; align-items: start; width: 100%; max-width: 1600px; margin-inline: auto; padding: 1.5rem }
.piece-header { grid-column: 1 / -1; display: flex; flex-wrap: wrap; align-items: center; gap: .5rem }
.piece-header hgroup { flex: 1 1 16rem; overflow-wrap: anywhere }
.piece-header :is(h1, p) { margin: 0 }
.unlike-repeats { display: block; grid-column: 1 / -1; margin: 0 }
.unlike-repeats p { margin: 0 }
.paper { padding: 1rem; border: 1px solid var(--border); border-radius: var(--radius); background: var(--paper) }
.lengths { min-height: 6rem; font: 1rem/1.7 ui-monospace, "DejaVu Sans Mono", monospace; word-spacing: .15em }
.notation-help { display: grid; gap: .5rem 1rem; grid-template-columns: auto 1fr; margin: 0 }
.notation-help > * { margin: 0 }
.notation-help code { white-space: nowrap }
.shell:has(.workbench) > header { padding-inline: max(1.5rem, (100% - 1600px) / 2 + 1.5rem) }

@media (max-width: 1000px) {
  .workbench { grid-template-columns: minmax(0, 1fr); padding: 1rem .75rem }
  .paper { padding: .5rem }
}

/* The music. */
:root {
  --paper: light-dark(#fffdf7, #1c1b19);
  --ink: light-dark(#23211d, #ece8df);
  --pencil: light-dark(#837d70, #969084);
  --rule: light-dark(#d3ccbc, #4a463f);
  --shared: light-dark(#1b63d0, #9db8ea);
  --changed: light-dark(#a85500, #ffb84d);
  --ribbon: light-dark(#ffe3a3, #5a4010);
  --clash: light-dark(#cf2436, #ff7580);
  --agreed: light-dark(#1d7f54, #62cf9b);
}
.score { display: grid; gap: 1rem; grid-template-columns: minmax(0, 1fr) }
.score svg { display: block; width: 100%; height: auto; max-width: none; break-inside: avoid; user-select: none }
.score text { fill: var(--pencil); font-size: 11px }
.score .seat-name { fill: var(--ink); font: italic 14px var(--font-heading) }
.score .tuplet { fill: var(--ink); font: italic 11px var(--font-heading); text-anchor: middle }
.score .time { fill: var(--ink); font-size: 10px; font-weight: 600; text-anchor: middle }
.score .ending text { fill: var(--ink); font: 600 12px var(--font-heading) }
.score .bars path { stroke: var(--rule) }
.tint-1 { --shared: light-dark(#8145b5, #cba6f0) }
.tint-2 { --shared: light-dark(#0b7686, #6fd0df) }
.score .passage rect { fill: var(--shared); opacity: .085 }
.score .passage path { fill: none; stroke: var(--shared) }
.score .passage text { fill: var(--shared); font-weight: 600 }
.score .solid { fill: var(--ink); stroke: var(--ink); stroke-width: .9; stroke-linejoin: round }
.score .hollow { fill: var(--paper); stroke: var(--ink); stroke-width: 1.5 }
.score .lines { fill: none; stroke: var(--ink) }
.score .slur { fill: var(--ink); stroke: var(--ink); stroke-width: .6 }
.score .slur.edited { fill: var(--changed); stroke: var(--changed); stroke-width: 1.4 }
.score .ribbon { fill: var(--ribbon) }
.score .sign { fill: none; stroke: var(--pencil); stroke-width: 1.1 }
.score .sign.marked { stroke: var(--ink); stroke-width: 2.3 }
.score .sign:is(.reversed, .edited) { stroke: var(--changed) }
.score .sign.within-slur { opacity: .75 }
.score .target { fill: transparent }
.score :is(.ring, .link-line) { fill: none; stroke: var(--clash); stroke-width: 1.2 }
.score .link-line { pointer-events: none }
.score .is-new_clash { stroke-width: 2.2 }
.score .is-agreed { stroke: var(--agreed); stroke-dasharray: 3 2.5 }
.score .is-to_agree { stroke: var(--agreed); stroke-width: 2.2 }
.score .note { outline: none }
.score.editable .note { cursor: pointer }
.score.editable .note:hover .target { fill: color-mix(in srgb, var(--shared) 12%, transparent) }
.score .note.selected .target { fill: color-mix(in srgb, var(--shared) 16%, transparent); stroke: var(--shared); stroke-width: 1.5 }

/* The panel beside the score. */
.panel { display: grid; gap: 1.5rem; align-content: start; overflow-wrap: anywhere }
.panel :is(h2, h3, p, ul) { margin: 0 }
.panel .stack { --gap: .625rem }
.panel .card { padding: .875rem 1rem }
.panel .card > header { margin: 0 }
.panel [role=tabpanel] { padding-top: .75rem }
.passage-card h3 { color: var(--shared) }
.facts { display: grid; gap: .375rem; padding: 0; list-style: none }
.facts:empty { display: none }
.facts li { margin: 0; padding-inline-start: .625rem; border-inline-start: 3px solid var(--rule) }
.facts .is-clash { border-color: var(--clash) }
.facts .is-agreed { border-color: var(--agreed) }
.facts .is-reversed { border-color: var(--changed) }
.edits { display: grid; gap: .25rem; padding: 0; list-style: none; font-weight: 600 }
.edits li { margin: 0 }
.remedies { --gap: .375rem }
.remedies:not(:has(button)) { display: none }
.draft { gap: .75rem; border-color: var(--changed) }

/* The tools above the score. */
.toolbar { position: sticky; top: var(--look-bars); z-index: 1; display: flex; flex-wrap: wrap; align-items: center; gap: .375rem; margin-block: -.5rem .75rem; padding-block: .5rem; border-bottom: 1px solid var(--border); background: var(--paper) }
.toolbar > p { flex: 1 1 11rem; margin: 0; text-align: end }
.tool-sign { width: 1.125rem; height: 1.125rem; fill: none; stroke: currentColor; stroke-width: 1.5 }

.score.legend { display: flex; flex-wrap: wrap; gap: .25rem 1rem; margin: 1rem 0 0; padding: .75rem 0 0; border-top: 1px solid var(--border); color: var(--muted-foreground); font-size: .8125rem; list-style: none }
.legend li { display: flex; align-items: center; gap: .25rem; margin: 0 }
.score.legend svg { width: 1.375rem }
.key-reversed { fill: none; stroke: var(--changed) }
.key-clash { fill: none; stroke: var(--clash) }
.key-agreed { fill: none; stroke: var(--agreed); stroke-dasharray: 3 2.5 }

.history { display: grid; gap: .875rem; margin: 0; padding: 0; list-style: none }
.history li { margin: 0; padding-inline-start: .75rem; border-inline-start: 2px solid var(--rule) }
.history :is(time, .muted) { font-size: .8125rem }

.proposal.drawn { border-color: var(--changed) }
.proposal time { font-size: .8125rem }
.comment { font: italic 1rem var(--font-heading) }
.voters, .answers { --gap: .375rem }
.meaning, .asked { padding: .5rem .625rem; border-radius: var(--radius); background: var(--muted) }
.accept-all { overflow-wrap: anywhere }
.accept-all .card { --gap: .625rem; padding: .875rem 1rem }
.accept-all .card > * { margin: 0 }

@media screen and (min-width: 1001px) {
  .panel { position: sticky; top: calc(var(--look-bars) + 1rem); max-height: calc(100dvh - var(--look-bars) - 2rem); overflow-y: auto }
  .to-draft { display: none }
}

/* On a narrow screen, the proposals come before the score, and the draft comes after it. */
@media (max-width: 1000px) {
  .panel { display: contents }
  .piece-header, .unlike-repeats, .proposals { order: -1 }
  .to-draft { position: sticky; bottom: 1rem; display: flex; margin: .75rem auto 0; box-shadow: 0 2px 10px #0005 }
  .draft { scroll-margin-block: 5rem }
  .toolbar > p { text-align: start }
}

@media screen {
  .print-only { display: none }
  .score .line { overflow-x: auto }
}

@media print {
  .workbench { display: block; padding: 0 }
  .caption { position: static }
  .panel, .toolbar:not(.caption), .caption > button, .to-draft, .shell > header, .piece-header > :not(hgroup) { display: none }

  /* Each line shrinks to fit a sheet. The padding is for a browser that rounds the sheet's width up. */
  .paper { padding: 1rem 2px; border: 0; background: none }

  /* US Letter is the shorter sheet. Its 11in, less two margins of .5in, less 1.5in for the title and
     the caption above the first line, leaves 8.5in. */
  .score svg { min-width: 0 !important; max-height: 8.5in }
}

/* The visitor's screen. */
.welcome { display: grid; gap: 1.5rem 3rem; grid-template-columns: minmax(0, 1fr) 22rem; align-content: center; max-width: 72rem; min-height: 100dvh; margin-inline: auto; padding: 2rem 1.5rem }
.welcome h1 { display: flex; align-items: center; gap: .75rem; font-size: 2.75rem }
.welcome h1 svg { width: 2.25rem; height: 2.25rem; color: var(--primary-text) }
.welcome hgroup p { max-width: 36rem; font-size: 1.125rem }
.welcome .toolbar { position: static }
.welcome .facts { margin: 0 }
.entrance { grid-area: 1 / 2 / span 2; align-self: center }

@media (max-width: 1000px) {
  .welcome { grid-template-columns: minmax(0, 1fr); padding-inline: .75rem }
  .entrance { grid-area: auto }
}
