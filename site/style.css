@import "stet/look";

/* The build works out the page's colors from this one, which is a clay tile's. */
@palette { color: #a8442a; gray: warm }

:root { --radius: 0.5rem; --font-size: 0.9375rem; --font-heading: Charter, "Bitstream Charter", "Iowan Old Style", Georgia, serif }

h2 { font: 600 1.25rem var(--font-heading) }

/* A main column, with a narrower one beside it if there's room. */
.beside { display: grid; gap: 2rem; align-items: start; grid-template-columns: minmax(0, 1fr) }
@media screen and (min-width: 60rem) { .beside { grid-template-columns: minmax(0, 1fr) 24rem } }

/* Signing in */
.welcome { display: flex; flex-wrap: wrap; gap: 2rem 5rem; min-height: 100dvh; padding: 1.5rem; place-content: center; align-items: center }
.welcome-pitch { display: grid; gap: 1rem; max-width: 26rem }
.welcome-pitch h1 { font-size: 2.25rem; line-height: 1.15 }
.welcome-pitch p { font-size: 1.125rem; color: var(--muted-foreground) }
.welcome .sign-in { margin: 0 }
.rooftops { width: 100%; height: auto; border-bottom: 3px solid var(--border) }
.rooftops .roof { fill: var(--primary) }
.rooftops .far-roof { fill: #5b6670 }
.rooftops .wall { fill: light-dark(#ece2d4, #38322c) }
.rooftops .sun { fill: #e9b44c }
.sign-in { width: 100%; max-width: 24rem; margin-inline: auto }
.signed-out { visibility: hidden }
.sign-in-again { width: 26rem; border: 0; background: none; box-shadow: none }
.sign-in-again[open] { display: grid; gap: 1rem }
.sign-in-again > .row { order: -1 }
.sign-in-again::backdrop { background: var(--background) }
fieldset[name=code] { display: contents }

/* Shared by several screens */
dialog.form-dialog { width: 36rem }
.form-dialog [role=combobox], .form-dialog label > div { width: 100% }
.fields { display: grid; gap: 1rem; grid-template-columns: repeat(auto-fit, minmax(7rem, 1fr)); align-items: start }
.titled { display: grid; min-width: 0; white-space: normal }
.titled > :first-child { font-weight: 550 }
.titled small { color: var(--muted-foreground) }
ul.people > li { align-items: center; gap: 0.75rem }
.typed { white-space: pre-line }

/* A long word, such as a link, wraps wherever people's own text is shown. An amount never does. */
.typed, .titled, .option, .note, .milestone, .signature, .chosen-options, .alert, .rewording, hgroup, legend, dialog h2 { overflow-wrap: anywhere }
.bill .number { white-space: nowrap }
/* Stet draws what's typed in these two, so `words.isolated` can't. A rewording's old words would
   reorder its new ones, and someone else's change (see catalogs/en.json) the buttons after it. */
.rewording del, .rewording :has(> del) { unicode-bidi: plaintext }
.field-error:has(> button) > :first-child { display: inline-block }
/* The bar at the top has room for just one line. */
.brand { min-width: 0 }
.one-line { max-width: 24rem; overflow: hidden; text-overflow: ellipsis; white-space: nowrap }

/* In the book, a job's name keeps its room, and the table scrolls if it has to. */
.titled:has(> .row-link) { min-width: 9rem }

/* The worksheet */
button.work-name { justify-self: start; text-align: start; white-space: normal; color: var(--foreground); text-decoration: none }
button.work-name svg { width: 0.8125rem; height: 0.8125rem; margin-inline-start: 0.375rem; color: var(--muted-foreground) }
button.work-name:hover { color: var(--primary-text); text-decoration: underline }
.ticks { display: grid; gap: 0.5rem 1rem; grid-template-columns: repeat(auto-fit, minmax(14rem, 1fr)) }

/* Choosing options */
.roomy { --gap: 1.75rem; gap: 1.75rem }
.roomy > * { --gap: 0.75rem }
@media (min-width: 48rem) { .letterhead { text-align: end } }
.note { display: flex; gap: 0.75rem; align-items: start }
.note:not(:has(p)) { align-items: center }
.note p { font-size: 1.0625rem }
fieldset.options { display: grid; gap: 0.625rem; margin: 0; padding: 0; border: 0; min-width: 0 }
fieldset.options legend { margin-bottom: 0.625rem; padding: 0; font: 600 1.25rem var(--font-heading) }
fieldset.options legend small { margin-inline-start: 0.625rem; font: 0.875rem var(--font-sans); color: var(--muted-foreground) }
label.option { display: grid; grid-template-columns: auto minmax(0, 1fr) auto; gap: 0.25rem 0.875rem; align-items: start; padding: 1rem; border: 1px solid var(--border); border-radius: var(--radius); background: var(--card); font-weight: 400; cursor: pointer }
label.option:has(:disabled) { cursor: default; opacity: 1; color: inherit }
label.option:hover:not(:has(:disabled)) { border-color: var(--primary) }
label.option.chosen { border-color: var(--primary); box-shadow: inset 4px 0 var(--primary) }
.option input { margin-top: 0.2rem }
.option .about { display: grid; gap: 0.25rem; grid-area: 2 / 2 / auto / 4 }
.option strong { grid-area: 1 / 2 }
.option .price { grid-area: 1 / 3 }
.option small { color: var(--muted-foreground) }
.option strong, .option .price { font-size: 1.0625rem; font-weight: 600; font-variant-numeric: tabular-nums }
.sharing, .option .sharing, .titled .sharing { color: light-dark(#17663a, #7fd6a0) }
.running-total { max-width: none; position: sticky; bottom: 0.5rem; display: flex; justify-content: space-between; padding: 0.75rem 1rem; border-radius: var(--radius); background: var(--foreground); color: var(--background) }
@media (min-width: 60rem), print { .running-total { display: none } }
@media screen and (min-width: 60rem) and (min-height: 50rem) { .summary { position: sticky; top: 4.5rem } }

.summary > button { width: 100%; min-height: 2.625rem; justify-content: center }
.summary > small { text-align: center }

/* Bills and agreements */
ul.bill, ul.chosen-options, ul.proposal-cards { display: grid; margin: 0; padding: 0; list-style: none }
.bill li { display: flex; justify-content: space-between; gap: 1rem; padding-block: 0.5rem; border-top: 1px solid var(--border) }
.bill .titled > :first-child { font-weight: 450 }
.total { max-width: none; display: flex; justify-content: space-between; align-items: baseline; gap: 1rem; padding-top: 0.75rem; border-top: 2px solid var(--foreground); font-weight: 600 }
.total .number { font-size: 1.5rem }
.terms { display: grid; gap: 0.375rem }
ul.chosen-options { gap: 0.625rem }
.chosen-options li { display: flex; gap: 0.625rem }
.chosen-options li::before { content: "✓"; color: var(--primary-text); font-weight: 700 }
.signature { padding-top: 0.75rem; border-bottom: 1px solid var(--foreground); font: italic 1.75rem var(--font-heading) }
ul.proposal-cards { gap: 1rem; grid-template-columns: repeat(auto-fill, minmax(min(20rem, 100%), 1fr)) }
.proposal-cards a { height: 100%; color: inherit; text-decoration: none }
.proposal-cards a:hover { border-color: var(--primary) }
.proposal-cards .total { border-top: 1px solid var(--border) }
.proposal-cards .next { display: flex; gap: 0.375rem; align-items: center; margin-top: auto; color: var(--primary-text); font-weight: 550 }
@media print { .screen-only { display: none } }

/* Revisions */
.net { max-width: none; display: flex; justify-content: space-between; font-weight: 600 }
dl.ledger { display: grid; grid-template-columns: 1fr; gap: 0.5rem; margin: 0 }
.ledger > div { display: flex; justify-content: space-between; gap: 1rem }
.ledger dt, .ledger dd { margin: 0; font-size: inherit; color: inherit }
dialog .changes { padding: 0; border: 0 }
dialog .changes h2 { font-size: 1.0625rem }
@media (min-width: 48rem) { .changes td, .sheet td, .payments td { padding-block: 0.625rem } }
/* An amount is never cut short, even if it's wider than its column. */
.changes td.numeric, .sheet td.numeric { overflow: visible }
.rewording { display: grid; gap: 0.375rem }
details > .beside, details > .changes, details > .rewording { margin-block: 1rem }

/* Progress and payments */
.progress li { align-items: center }
.progress li button { flex: none }
.payments .void { text-decoration: line-through; color: var(--muted-foreground) }
.payments button.link { font-size: 0.8125rem; font-weight: 400; color: var(--muted-foreground) }
.payments > .row { justify-content: space-between }
.dues dd { font-size: 1.375rem }
main > .payments { margin-block: 2rem }

/* Figures that only roofers see */
dialog.wide-dialog { width: 46rem }
dl.profit { display: flex; flex-wrap: wrap; gap: 0.5rem 2rem; align-items: end; margin: 0; padding: 0.75rem 1rem; border: 1px dashed var(--input); border-radius: var(--radius); background: var(--muted) }
.summary dl.profit { column-gap: 1.25rem }
.profit dt, .profit .private dd { font-size: 0.8125rem; font-weight: 400; color: var(--muted-foreground) }
.profit dd { margin: 0; font-weight: 600; font-variant-numeric: tabular-nums }
@media print { dl.profit { display: none } }

/* Messages and history */
.conversation > * { max-width: 44rem }
ol.timeline { display: grid; gap: 0.75rem; margin: 0; padding: 0; list-style: none }
.milestone { display: flex; flex-wrap: wrap; gap: 0 0.75rem; align-items: baseline; padding-inline-start: 2.75rem; position: relative }
.milestone::before { content: ""; position: absolute; inset-inline-start: 0.75rem; top: 0.45rem; width: 0.5rem; height: 0.5rem; border-radius: 50%; background: var(--input) }
.bubble { display: grid; gap: 0.25rem; justify-items: start; padding: 0.625rem 0.875rem; border: 1px solid var(--border); border-radius: var(--radius); background: var(--card) }
.bubble p { font-size: inherit }
button.thumbnail { width: auto; padding: 0; cursor: zoom-in }
.thumbnail img { width: 13rem; height: 9rem; object-fit: cover; border-radius: var(--radius) }
.photos:not(:has(img)) { display: none }
