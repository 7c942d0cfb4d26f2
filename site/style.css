@import "stet/look";

/* Tank-water blue on concrete gray. The build works out the other colors from this one. */
@palette { color: #0b6a94; gray: cool }

:root { --radius: 6px }

/* The frame */
.logo { color: var(--primary-text) }
.whoami { color: inherit; text-decoration: none; text-align: end; line-height: 1.2; flex-wrap: nowrap }
.whoami small { display: block; color: var(--muted-foreground) }

/* What several screens use */
.cards { display: grid; gap: 1rem; grid-template-columns: repeat(auto-fill, minmax(min(20rem, 100%), 1fr)) }
.card :is(h2, h3, p) { margin: 0 }
.grow { flex: 1 1 12rem; min-width: 0; overflow-wrap: anywhere }
.fields { display: grid; gap: 1rem; grid-template-columns: repeat(auto-fit, minmax(8.5rem, 1fr)); align-items: start }
.fields :is(input, select) { width: 100% }
.mark { color: var(--primary-text); font-variant-numeric: tabular-nums; white-space: nowrap }
.form-card { max-width: 36rem }

/* A cube, colored by what it's held for. Each kind also has its own shape, for those who can't tell the colors apart. */
.cube { display: inline-block; flex: none; width: 1em; height: 1em; border-radius: 2px; box-sizing: border-box }
.cube.required { background: var(--ring) }
.cube.early { background: repeating-linear-gradient(135deg, var(--warning-mark) 0 3px, var(--warning-soft) 3px 5px); border: 1px solid var(--warning-mark) }
.cube.spare { background: var(--success-soft); border: 2px solid var(--success-mark) }

/* The tank */
.search { width: min(20rem, 100%) }
.legend { --gap: 1rem; color: var(--muted-foreground) }
.legend > span { display: inline-flex; align-items: center; gap: .35rem }
.pour { --gap: .75rem }
.pour h2 a { color: inherit; text-decoration: none }
.pour h2 a:hover { text-decoration: underline }
.pour .top { align-items: start; flex-wrap: nowrap }
.pour .next { margin-top: auto; min-height: 2rem }
.spares { text-align: center; color: var(--success); line-height: 1.1 }
.spares strong { display: block; font-size: 1.9rem }
.spares.none { color: var(--muted-foreground) }
.rack { display: flex; flex-wrap: wrap; gap: .3rem; min-height: 2.7rem; padding: .75rem .6rem .6rem; font-size: 1.3rem; border-radius: 0 0 var(--radius) var(--radius); border-top: 2px solid color-mix(in srgb, var(--ring) 35%, transparent); background: var(--selected) }

/* A pour's page */
.stats dt { display: flex; align-items: center; gap: .4rem }
.pour-columns { display: grid; gap: 2rem; grid-template-columns: minmax(0, 3fr) minmax(0, 2fr); align-items: start }
@media (width < 56rem) { .pour-columns { grid-template-columns: minmax(0, 1fr) } }
.pour-columns section { border: 0; padding: 0; margin: 0 }
.pour-columns > .side { --gap: 2rem }
.pour-columns section, .test { --gap: .75rem }
.test { border-inline-start: 4px solid var(--ring) }
.test.early { border-inline-start-color: var(--warning-mark) }
.test.canceled { border-inline-start-color: var(--border); background: var(--muted) }
.reason { overflow-wrap: anywhere }
.history { list-style: none; margin: 0; padding: 0; display: grid; gap: .75rem }
.history li { margin: 0; padding-inline-start: .75rem; border-inline-start: 2px solid var(--border) }
.history p { margin: 0; overflow-wrap: anywhere }

/* A mix's form */
.requirements { display: grid; grid-template-columns: 1fr 1fr 1fr auto; gap: .5rem; align-items: start }
.requirements > span { font-weight: 500 }
.requirements input { width: 100% }

/* Signing in */
.entrance { display: grid; place-items: center; min-height: 100dvh; padding: 1rem; background: linear-gradient(var(--background) 58%, var(--selected) 58%) }
.sign-in { width: 100%; max-width: 24rem; margin-inline: auto }
.signed-out { visibility: hidden }
.sign-in-again { width: 26rem; border: 0; background: none; box-shadow: none }
.sign-in-again[open] { display: grid; gap: 1rem }
.sign-in-again > .row { order: -1 }
.sign-in-again::backdrop { background: var(--background) }
fieldset[name=code] { display: contents }
