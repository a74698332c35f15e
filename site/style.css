@import "stet/look";
@import "./grid.css";

/* Blue enamel on a warm gray shelf. Red and yellow are kept for what is running out. */
@palette { color: #1d5c8c; gray: warm }

:root { --font-heading: "Iowan Old Style", Charter, Georgia, serif }

/* The grid needs more room than the look gives a page, and the bar lines up with it. */
.shell > main { max-width: 90rem }
@media (width >= 48rem) {
  .shell > header { padding-inline: max(2rem, 50% - 43rem) }
  .shell > main { padding: 1.25rem 2rem }
}

/* A manager has seven sections, which only fit a tablet's bar as words. */
@media (48rem < width < 72rem) {
  .shell > header { gap: .5rem }
  .shell > header :is(nav svg, .wide-only) { display: none }
  .shell > header nav a { padding-inline: .4rem }
}

.desk { --column-width: 21rem }
.list small.awaited { font-weight: 600; color: var(--foreground) }
.period { display: grid; grid-template-columns: 1fr 1fr auto; gap: .5rem; align-items: end }
.period button { align-self: end }
@media (width < 30rem) { .period { grid-template-columns: 1fr 1fr } .period button { grid-column: span 2 } }
.short-form { max-width: 28rem }
.note { white-space: pre-wrap; overflow-wrap: anywhere }
.badge.on-loan { color: light-dark(#5140b0, #c3b9fa); background: light-dark(#ece9fc, #332b5e) }
.zero { color: var(--input) }
.labeled { display: grid; gap: .35rem }
.verdict { display: grid; gap: .25rem }
.pair { display: grid; grid-template-columns: 1fr 1fr; gap: .75rem; align-items: start }

/* A form's rows that each have a quantity, a name and a button to remove them. */
.form-lines { display: grid; gap: .5rem; margin: 0; padding: 0; list-style: none }
.form-lines > li { display: grid; grid-template-columns: 5rem 1fr auto; gap: .75rem; align-items: center }
.form-lines small { display: block }

/* Each place that a piece can be in has one color, wherever it's shown. */
.place-shelved { --place: var(--success-mark) }
.place-out { --place: light-dark(#6d5bd0, #a394f5) }
.place-washing { --place: light-dark(#2b9bd0, #62c0ee) }
.place-broken { --place: var(--warning-mark) }
.place-missing { --place: var(--destructive) }

.counts-bar { display: flex; height: .5rem; border-radius: 1rem; overflow: hidden; background: var(--secondary) }
.counts-bar > span { background: var(--place) }
.places dt::before { content: ""; display: inline-block; width: .55rem; height: .55rem; margin-inline-end: .4rem; border-radius: 50%; background: var(--place, var(--foreground)) }

.shortage { display: grid; justify-items: start; gap: .6rem; padding: 1rem 1.25rem; border-radius: var(--radius); background: var(--destructive-soft) }
.shortage h2, .wanting { color: var(--destructive); font-weight: 700 }
.shortage > * { margin: 0 }
.effect > * { margin: 0 }
.shortage-notice p { max-width: none }

/* A table of parts is narrow enough to fit a phone as it is. */
.pieces table { min-width: 0 !important; table-layout: auto }
.pieces th, .pieces td:first-child { white-space: normal }
.pieces :is(th, td):not(:first-child) { padding-inline: .4rem 0 }
.pieces input { width: 3.5rem; padding-inline: .4rem; text-align: end }
.loan-dialog { width: 42rem }
@media (width < 30rem) {
  .pieces :is(th, td) { font-size: .72rem }
  .pieces :is(th, td):not(:first-child) { padding-inline-start: .2rem }
  .pieces input { width: 2.6rem; padding-inline: .2rem }
  .loan-dialog { max-width: calc(100% - .75rem); padding-inline: .75rem }
}

/* An open dialog is printed alone. What's only covered up would still be in a PDF's text, and the
   screen behind may have other caterers' clients. If two are open, the loan's is printed.
   The build warns that these selectors are slow, but they only apply while printing. */
@media print {
  body:has(dialog[open]) :not(dialog[open], dialog[open] *, :has(dialog[open])),
  body:has(.loan-dialog) dialog:not(.loan-dialog, .sign-in-again),
  .loan-dialog footer,
  .signed-out { display: none !important }
}

/* Signing in */
.welcome { display: grid; place-items: center; min-height: 100dvh; padding: 1rem; background: var(--selected) }
.sign-in h1 { display: flex; align-items: center; gap: .5rem }
.sign-in h1 svg { color: var(--primary-text) }
.sign-in { width: 100%; max-width: 24rem; margin-inline: auto }
.signed-out { visibility: hidden }
.sign-in-again { width: 26rem; border: 0; background: none; box-shadow: none }
.sign-in-again[open] { display: grid; gap: 1rem }
.sign-in-again > .row { order: -1 }
.sign-in-again::backdrop { background: var(--background) }
