@import "stet/look";

/* Tank-water blue on concrete gray. The build works out the other colors from this one. */
@palette { color: #0b6a94; gray: cool }

:root { --radius: 6px }

/* The frame */
.logo { color: var(--primary-text) }
.whoami { color: inherit; text-decoration: none; text-align: end; line-height: 1.2; flex-wrap: nowrap }
.whoami small { display: block; color: var(--muted-foreground) }

/* What several screens use */
.cards { display: grid; gap: 1rem; grid-template-columns: repeat(auto-fill, minmax(min(20rem, 100%), 1fr)) }
.card :is(h2, h3, p) { margin: 0 }
.grow { flex: 1 1 14rem; min-width: 0; overflow-wrap: anywhere }
.fields { display: grid; gap: 1rem; grid-template-columns: repeat(auto-fit, minmax(8.5rem, 1fr)); align-items: start }
.fields :is(input, select) { width: 100% }
.mark { color: var(--primary-text); font-variant-numeric: tabular-nums; white-space: nowrap }
.stats { padding-bottom: 1rem }
.stats.three { grid-template-columns: repeat(3, 1fr) }
dialog:has(.fields) { width: 33rem }
main > .alert { max-width: none }
.form-card { max-width: 36rem }
.pour-link { color: inherit; text-decoration: none }
.pour-link:hover { text-decoration: underline }
.two-columns { display: grid; gap: 2rem; grid-template-columns: minmax(0, 3fr) minmax(0, 2fr); align-items: start }
.two-columns.bench { grid-template-columns: minmax(0, 5fr) minmax(0, 2fr) }
.two-columns section { --gap: .75rem; border: 0; padding: 0; margin: 0 }
.two-columns > .side { --gap: 2rem }
@media (width < 56rem) { .two-columns, .two-columns.bench { grid-template-columns: minmax(0, 1fr) } }

/* A cube, colored by what it's held for. Each kind also has its own shape, for those who can't tell the colors apart. */
.cube { display: inline-block; flex: none; width: 1em; height: 1em; border-radius: 2px; box-sizing: border-box }
.cube.required { background: var(--ring) }
.cube.early { background: repeating-linear-gradient(135deg, var(--warning-mark) 0 3px, var(--warning-soft) 3px 5px); border: 1px solid var(--warning-mark) }
.cube.missing { border: 2px dashed var(--destructive) }
.cube.spare { background: var(--success-soft); border: 2px solid var(--success-mark) }

/* A test */
.test { --gap: .75rem; border-inline-start: 4px solid var(--ring) }
.test h3 { font-size: 1rem }
.test.early { border-inline-start-color: var(--warning-mark) }
.test.canceled { border-inline-start-color: var(--border); background: var(--muted) }
.standing { flex: none }
.reason { overflow-wrap: anywhere }
.results { display: grid; grid-template-columns: repeat(auto-fill, minmax(8.25rem, 1fr)); gap: .5rem; list-style: none; margin: 0; padding: 0 }
.results li { position: relative; display: grid; align-content: start; margin: 0; padding: .5rem .65rem; border-radius: 4px; background: var(--secondary); font-variant-numeric: tabular-nums }
.results small:not(.warning) { color: var(--muted-foreground) }
.results strong { font-size: 1.15rem }
.results .mean { background: var(--selected) }
.results .reached { background: var(--success-soft); color: var(--success) }
.results .reached_late { background: var(--warning-soft); color: var(--warning) }
.results .below { background: var(--destructive-soft); color: var(--destructive) }
.results .waiting { place-content: center; background: none; border: 1px dashed var(--input) }
.results .correct { position: absolute; inset-block-start: 0; inset-inline-end: 0; display: flex }
.results .correct button { color: var(--muted-foreground) }
.results .correct svg { width: .85rem; height: .85rem }
.crush { display: flex; flex-flow: row wrap; align-items: start; gap: .5rem .75rem }
.crush select { min-width: 4.5rem }
.crush input[inputmode] { width: 7.5rem }
.crush > button, .crush > output { margin-top: 1.65rem }
.crush button + button { margin-inline-start: .5rem }
.crush > output { font-size: 1.15rem; font-weight: 600; line-height: 2.1rem }
.crush[inert] { opacity: .5 }
.crush > .missed { flex: 1 0 100%; flex-wrap: wrap; align-items: center; max-width: none }
.broken-cube { gap: .6rem; max-width: none; border-inline-start: 4px solid var(--warning-mark); overflow-wrap: anywhere; scroll-margin: 5rem }
.broken-cube input { width: 7.5rem }
.other-drafts:empty { display: none }

/* The tank */
.my-tests { --gap: .25rem; padding-bottom: .5rem; border-inline-start: 4px solid var(--warning-mark) }
.my-tests li { flex-wrap: wrap; align-items: center }
.search { width: 20rem }
@media (width < 40rem) { .search { width: 100% } }
.legend { --gap: 1rem; color: var(--muted-foreground) }
.legend > span { display: inline-flex; align-items: center; gap: .35rem }
.pour { --gap: .75rem }
.pour .top { align-items: start; flex-wrap: nowrap }
.pour .rack { margin-top: auto }
.pour .next { min-height: 2rem }
.spares { text-align: center; color: var(--success); line-height: 1.1 }
.spares strong { display: block; font-size: 1.9rem }
.spares.short { color: var(--destructive) }
.spares.none { color: var(--muted-foreground) }
.rack { display: flex; flex-wrap: wrap; gap: .3rem; min-height: 2.7rem; padding: .75rem .6rem .6rem; font-size: 1.3rem; border-radius: 0 0 var(--radius) var(--radius); border-top: 2px solid color-mix(in srgb, var(--ring) 35%, transparent); background: var(--selected) }

/* A pour's page */
.stats dt { display: flex; align-items: center; gap: .4rem }
.cube-grid { display: grid; grid-template-columns: repeat(auto-fill, minmax(4.4rem, 1fr)); gap: .4rem; list-style: none; margin: 0; padding: 0 }
.cube-grid li { display: grid; place-content: center; aspect-ratio: 1; margin: 0; text-align: center; line-height: 1.3; border: 1px solid var(--border); border-radius: 4px; background: var(--secondary) }
.cube-grid strong { font-size: 1.2rem }
.cube-grid .curing { background: var(--selected); border-color: var(--ring); color: var(--primary-text) }
.cube-grid .written-off { background: none; border: 1px dashed var(--input); color: var(--muted-foreground) }
.loss p { margin: 0 }
.ticks { display: grid; grid-template-columns: repeat(auto-fill, minmax(6rem, 1fr)); gap: .6rem }
.withdrawals { display: block; overflow-wrap: anywhere }
.withdrawals :is(p, ul) { margin: 0 }
.chart { width: 100%; max-width: 32rem; height: auto }
.chart text { fill: var(--muted-foreground); font-size: 11px }
.chart .grid { stroke: var(--border) }
.chart .curve { fill: none; stroke: var(--ring); stroke-width: 1.5; opacity: .55 }
.chart .target { stroke: var(--foreground); stroke-width: 2 }
.chart circle { fill: var(--ring); stroke: var(--background) }
.chart circle.early { fill: var(--warning-mark) }
.history { list-style: none; margin: 0; padding: 0; display: grid; gap: .75rem }
.history li { margin: 0; padding-inline-start: .75rem; border-inline-start: 2px solid var(--border) }
.history p { margin: 0; overflow-wrap: anywhere }

/* A certificate */
.paper { max-width: 58rem; margin-inline: auto; padding: 1.5rem 1rem 3rem }
.certificate { display: grid; grid-template-columns: minmax(0, 1fr); gap: 1.5rem; overflow-wrap: anywhere }
.certificate :is(h1, p, ul) { margin: 0 }
.certificate h2 { margin: 0 0 .5rem; font-size: 1.05rem; break-after: avoid }
.certificate :is(th, td:not(.wrap)) { white-space: nowrap }
.facts { display: grid; grid-template-columns: repeat(auto-fill, minmax(max(9rem, 30%), 1fr)); gap: .75rem 1.5rem; margin: 0; padding-block: 1rem; border-block: 1px solid var(--border) }
.facts dt { color: var(--muted-foreground); font-weight: normal }
.facts dd { margin: 0; font-weight: 600 }
.losses ul { padding: 0; list-style: none; columns: 16rem }
.losses li { margin: 0; break-inside: avoid }
.conclusion { display: grid; gap: .5rem; padding-top: 1rem; border-top: 2px solid var(--foreground); break-inside: avoid }
.conclusion h2 { margin: 0; font-size: 1.35rem }
.remark { white-space: pre-wrap }
.signature { font-weight: 600 }
/* These are borders and text, since a printer may leave backgrounds out. What's fixed is printed on every sheet. */
.withdrawal { padding: .75rem 1rem; border: 3px solid var(--destructive); border-radius: var(--radius) }
.withdrawal strong { color: var(--destructive); font-size: 1.35rem }
.watermark { position: fixed; inset: 0; z-index: 5; display: grid; place-items: center; font-size: 14vmin; font-weight: 700; text-transform: uppercase; white-space: nowrap; color: var(--destructive); opacity: .16; overflow: hidden; pointer-events: none; user-select: none }
.watermark span { rotate: -30deg }

/* A mix's form */
.requirements { display: grid; grid-template-columns: 1fr 1fr 1fr auto; gap: .5rem; align-items: start }
.requirements > span { font-weight: 500 }
.requirements input { width: 100% }

/* On paper, a pour's page is its test report. */
@media print {
  main :is(button, .button, .crush), .whoami, .tools { display: none }
  .paper { max-width: none; padding: 0 }
  .certificate :is(th, td) { padding: .3rem .4rem; min-width: 0; font-size: .8rem }
  .test { break-inside: avoid }
}

/* Signing in */
.entrance { display: grid; place-items: center; min-height: 100dvh; padding: 1rem; background: linear-gradient(var(--background) 58%, var(--selected) 58%) }
.sign-in { width: 100%; max-width: 24rem; margin-inline: auto }
.signed-out { visibility: hidden }
.sign-in-again { width: 26rem; border: 0; background: none; box-shadow: none }
.sign-in-again[open] { display: grid; gap: 1rem }
.sign-in-again > .row { order: -1 }
.sign-in-again::backdrop { background: var(--background) }
