@import "stet/look";

/* Tank-water blue on concrete gray. The build works out the other colors from this one. */
@palette { color: #0b6a94; gray: cool }

:root { --radius: 6px }

/* The frame */
.logo { color: var(--primary-text) }
.whoami { color: inherit; text-decoration: none; text-align: end; line-height: 1.2; flex-wrap: nowrap }
.whoami small { display: block; color: var(--muted-foreground) }

/* What several screens use */
.cards { display: grid; gap: 1rem; grid-template-columns: repeat(auto-fill, minmax(min(20rem, 100%), 1fr)) }
.card h2 { margin: 0 }
.form-card { max-width: 36rem }

/* A mix's form */
.requirements { display: grid; grid-template-columns: 1fr 1fr 1fr auto; gap: .5rem; align-items: start }
.requirements > span { font-weight: 500 }
.requirements input { width: 100% }

/* Signing in */
.entrance { display: grid; place-items: center; min-height: 100dvh; padding: 1rem; background: linear-gradient(var(--background) 58%, var(--selected) 58%) }
.sign-in { width: 100%; max-width: 24rem; margin-inline: auto }
.signed-out { visibility: hidden }
.sign-in-again { width: 26rem; border: 0; background: none; box-shadow: none }
.sign-in-again[open] { display: grid; gap: 1rem }
.sign-in-again > .row { order: -1 }
.sign-in-again::backdrop { background: var(--background) }
fieldset[name=code] { display: contents }
