/* The grid of sets against days. It restyles extra/data_table, so it can't be one view's own sheet. */
.week-buttons { --gap: .35rem; flex-wrap: nowrap }
.week-buttons label { flex-wrap: nowrap; margin-inline-start: .4rem; white-space: nowrap }
.week-buttons input { width: auto }

.availability { display: grid; grid-template-columns: minmax(0, 1fr); gap: .5rem }
.availability .pin-first { max-height: max(18rem, 100dvh - var(--look-bars) - 16rem); margin: 0; padding: 0; background: var(--card); border: 1px solid var(--border); border-radius: var(--radius) }
.availability table { min-width: 74rem !important } /* The package allows more for each column than a day needs. */
.availability tr > :first-child { padding-inline-start: .75rem }
.availability [role=status]:empty { position: absolute }
.availability th:not(:first-child) { padding-inline: 0; text-align: center }
.availability td { height: auto; padding-block: 0 }
.availability td.day { padding: 0; border-inline-start: 1px solid var(--border); cursor: cell }
.availability td[aria-selected=true] { background: var(--selected) }
/* The cursor starts on the first group's heading, where it's only worth showing with the focus. */
.availability .pin-first:not(:focus-within) td[colspan] { outline: none }
.legend { max-width: none; --gap: .5rem; font-size: .8rem }

/* The tints are see-through, so that the selection shows under them. */
.sets { position: relative; display: grid; padding: .18rem; text-align: center; line-height: 1.15 }
.sets b { font-size: 1rem; font-variant-numeric: tabular-nums }
.sets svg { display: inline; width: .8rem; height: .8rem; margin-inline-start: .2rem; vertical-align: -.05rem }
.sets small { overflow: hidden; font-size: .69rem; color: var(--muted-foreground); text-overflow: ellipsis; white-space: nowrap }
:where(.weekend) .sets { position: relative; background: color-mix(in srgb, var(--foreground) 4%, transparent) }
.sets.few { color: var(--warning); background: color-mix(in srgb, gold 20%, transparent) }
:is(.sets, .badge).gone { color: var(--muted-foreground); background: repeating-linear-gradient(135deg, color-mix(in srgb, var(--foreground) 10%, transparent) 0 2px, transparent 2px 6px) }
.sets.short { background: color-mix(in srgb, var(--destructive) 16%, transparent) }
.sets.short > * { color: var(--destructive) }

.selection { position: sticky; bottom: .5rem; z-index: 3; display: flex; align-items: center; gap: 1.25rem; min-height: 4.25rem; padding: .5rem 1rem; border: 1px solid var(--border); border-radius: var(--radius); background: var(--sidebar) }
.selection h2 { font-size: 1rem }
.selection dl { display: flex; flex-wrap: wrap; gap: .35rem; margin: 0; font-size: .8rem }
.selection dl > div { padding: .2rem .6rem; border: 1px solid var(--border); border-radius: var(--radius); background: var(--card) }
.selection dl > .scarcest { border-color: var(--primary-text); background: var(--selected) }
.selection dt { font-weight: 600; color: var(--foreground) }
.selection dd { margin: 0; color: var(--muted-foreground) }

/* On a phone, the names wrap to leave room for more days. */
@media (width < 48rem) {
  .selection dl { display: none }
  .availability table { min-width: 68rem !important }
  .availability :is(col, th):first-child { width: 6.5rem !important }
  .availability td strong { display: block; font-size: .8rem; line-height: 1.15; white-space: normal }
}

/* What's around the grid is kept tight on a phone, so that the grid gets half of the height even with
   a touch screen's larger controls. A long notice is cut short, and its link leads to the rest. The
   selection's bar sits on the nav. */
@media (width < 48rem) {
  .shell > main:has(> .grid-header) { padding-top: .35rem }
  .grid-header { gap: .3rem; margin-bottom: 0 }
  .grid-header hgroup { display: flex; flex-wrap: wrap; align-items: baseline; gap: 0 .6rem }
  .grid-header h1 { font-size: 1.25rem }
  .grid-header hgroup p { font-size: .85rem }
  .grid-header .shortage-notice { width: 100%; padding: .25rem .6rem; font-size: .8rem; line-height: 1.25 }
  .grid-header .shortage-notice span { display: -webkit-box; -webkit-box-orient: vertical; -webkit-line-clamp: 2; overflow: hidden; overflow-wrap: anywhere }
  .week-buttons { --gap: .25rem; flex-wrap: wrap }
  .week-buttons :is(button:not(.icon), input) { padding-inline: .4rem }
  .week-buttons label { margin-inline-start: .15rem }
  .week-buttons input { width: 9rem }
  .availability { gap: .3rem; margin-top: .3rem }
  .availability > .row { gap: .25rem }
  .availability > .row > :first-child { flex: 0 0 45%; min-width: 0 }
  .legend { display: contents }
  .legend > .muted { flex: 1 0 50%; padding-inline-start: .25rem; line-height: 1.25 }
  .selection { bottom: 3.5rem; min-height: 3rem; padding: .2rem .75rem }
  .selection hgroup { gap: 0 }
  .selection p { font-size: .8rem; line-height: 1.25 }
}
