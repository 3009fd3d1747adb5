@import "stet/look";

/* Blueprint blue, so that red, amber and green are left to say how a job or a policy stands. */
@palette { color: #1d4e89; gray: cool }

.brand svg { background: #1d4e89; color: #fcd34d }
.account { flex-wrap: nowrap; --gap: 0.5rem }
.account a { overflow: hidden; color: inherit; text-decoration: none; text-overflow: ellipsis; white-space: nowrap }
.account button { flex: none }
.flow .alert { max-width: none }
.alert a { color: inherit; font-weight: 600 }
.alert + .stats { margin-top: 1.5rem }
.short-form { max-width: 28rem }
.side-by-side { display: grid; grid-template-columns: repeat(2, minmax(0, 1fr)); gap: 1rem }
h1 .badge { letter-spacing: normal; vertical-align: middle }
label [role=combobox] { width: 100% }
.stats dt + dd { font-size: clamp(1.375rem, 2.2vw, 1.875rem) }
.two-lines { display: grid; justify-items: start; gap: 0.125rem }
.two-lines small:not(.danger) { color: var(--muted-foreground); font-weight: 400 }
.stats .cancelled, .two-lines small.danger { font-weight: 600 }
.amounts > div { display: flex; flex-wrap: wrap; gap: 0 0.75rem; align-items: baseline; justify-content: space-between }
.amounts small { color: var(--muted-foreground); font-weight: 400 }
.job-figures .amounts { margin-top: 0.25rem; font-size: 1rem; letter-spacing: normal; line-height: 1.5 }
.stats .coverage-type { color: var(--foreground); font-size: 1rem; font-weight: 600 }
.amount-fields { display: grid; grid-template-columns: repeat(auto-fit, minmax(10.5rem, 1fr)); gap: 0.75rem 1rem }
@media (min-width: 72rem) { .job-figures { grid-template-columns: 4fr 2fr 2fr 4fr } }
@media (max-width: 71.99rem) {
  .job-figures { grid-template-columns: repeat(2, minmax(0, 1fr)) }
  .job-figures :is(.required, .most-missing) { grid-column: 1 / -1 }
}

/* The tables of gaps, jobs and policies are `fitted`, so that amounts and statuses stay in view.
   Other cells give way. `wrap` is data_table's class for a cell whose text may wrap, and here that
   may break anywhere, as a long name has to. With `words` too, as for a type or a date, it breaks
   only between words. */
.job-table small.danger { white-space: normal }
.job-table small.danger span { white-space: nowrap }

/* With room for columns */
@container (min-width: 48rem) {
  .fitted .wrap { min-width: 6.5rem; overflow-wrap: anywhere }
  .fitted .words { overflow-wrap: normal; text-wrap: balance }
  .job-table td { padding-block: 0.625rem }
  .job-table small.danger { max-width: 9.5rem }

  /* A table with no pages would have equal columns, and end a long amount in "…". */
  .gap-table table { table-layout: auto }
}

/* With only just enough */
@container (48rem <= width < 60rem) {
  .fitted :is(th, td):not(:first-child) { padding-inline-start: 0.5rem }
  .fitted :is(th, td):not(:last-child) { padding-inline-end: 0.5rem }
}

/* Any narrower, and data_table shows each row as a card, as it does beside the menu on a tablet. */
@container (max-width: 47.99rem) {
  .job-table tr { align-items: start }
  .job-table td.required { flex-basis: 100% }
  .job-table .amounts { width: 100% }
}

/* A card that's wider than a phone's */
@container (30rem <= width < 48rem) {
  .job-table td.card-top { min-width: 15rem }
  .job-table td.required { flex-basis: 15rem }
}

.verdict, .stats + .reinstatement { margin-top: 1.75rem }
.earlier-certificates { margin-top: 1.5rem }
.certificate a, .earlier-certificates a { display: flex; gap: 0.5rem; align-items: center; overflow-wrap: anywhere }
.verdict p { flex: 1 1 16rem }
.verdict p, .reinstatement, .history p, h1, hgroup p { overflow-wrap: anywhere }

/* Signing in */
.doorway { max-width: 26rem; margin-inline: auto; padding: 12vh 1rem 2rem; --gap: 1.5rem }
.doorway h1 { font-size: 1.25rem }
.doorway > hgroup { text-align: center }
.wordmark { display: flex; gap: 0.5rem; align-items: center; justify-content: center; color: var(--foreground); font-size: 2rem; font-weight: 700 }
.wordmark svg { width: 2.25rem; height: 2.25rem; color: #d97706 }
.sign-in { width: 100%; max-width: 24rem; margin-inline: auto }
.signed-out { visibility: hidden }
.sign-in-again { width: 26rem; border: 0; background: none; box-shadow: none }
.sign-in-again[open] { display: grid; gap: 1rem }
.sign-in-again > .row { order: -1 }
.sign-in-again::backdrop { background: var(--background) }
fieldset[name=code] { display: contents }
