@import "stet/look";

@palette { color: #24466b; gray: warm }

:root {
  --font-heading: "Iowan Old Style", Charter, Georgia, "Liberation Serif", serif;
  --radius: 8px;
  --ink: #1b3350;
  --yes: light-dark(#17693f, #6fd39b);
  --not-yet: light-dark(#94540a, #f0b45f);
}

/* The frame */
.brand { font-family: var(--font-heading); font-size: 1.15rem }
.account { display: flex; align-items: center; gap: .5rem; color: inherit; text-decoration: none }
h1 { font-size: 1.9rem }
h2 { font: 600 1.25rem var(--font-heading) }
:is(.case-header, .terms, .verdict, .welcome, .history, .card, form) p, .card h2 { margin-block: 0 }
:is(h1, h2, .company, .background, .history, .members, .invitation, hgroup) { overflow-wrap: anywhere }
.stats { margin-block-end: 2rem }
.form-dialog { width: 36rem }
.form-dialog > h2 { margin-block-end: 1rem }
.empty p { max-width: 32rem }

/* The list of cases */
.cases { display: grid; gap: 1rem; grid-template-columns: repeat(auto-fill, minmax(min(22rem, 100%), 1fr)) }

.case { position: relative; display: grid; gap: .35rem; align-content: start }
.case:hover { border-color: var(--primary) }
.case h2 a { color: inherit; text-decoration: none }
.case h2 a::after { content: ""; position: absolute; inset: 0 }
.case dl { display: flex; flex-wrap: wrap; gap: .5rem 2.5rem; margin-block: .75rem .25rem }
.case dt { font-size: .85rem; color: var(--muted-foreground) }
.case dd { margin: 0; font-size: 1.25rem; font-weight: 600 }
.invitation { border-inline-start: 4px solid var(--primary) }

/* A case */
.case-header {
  display: flex; flex-wrap: wrap; align-items: end; justify-content: space-between; gap: .5rem 2rem;
  border-block-end: 1px solid var(--border);
}
.case-header > div { padding-block-end: .75rem }
.company { font: 600 1.15rem var(--font-heading) }
.case-header nav { display: flex; gap: 1.5rem }
.case-header nav a {
  display: flex; align-items: center; gap: .4rem; margin-block-end: -1px; padding-block: .75rem;
  border-block-end: 2px solid transparent; color: var(--muted-foreground); font-weight: 500; text-decoration: none;
}
.case-header nav a:is(:hover, [aria-current]) { color: var(--foreground) }
.case-header nav a[aria-current] { border-color: var(--primary) }
.case-notice { max-width: none; overflow-wrap: anywhere }
.case-notice + header { margin-block-start: 1.75rem }
.with-aside { display: grid; gap: 2rem; align-items: start; grid-template-columns: minmax(0, 1fr) 22rem }
@media (max-width: 58rem) {
  .with-aside { grid-template-columns: minmax(0, 1fr) }
}

/* A pasted list */
.form-dialog:has(.paste) { width: 58rem }
.paste p { margin-block: 0 }
.paste textarea { field-sizing: fixed; tab-size: 24 }
.paste .plan { max-height: 40vh }
.paste .plan td.wrap { min-width: 9rem; overflow-wrap: anywhere }

/* A debt */
.background { max-width: 48rem; white-space: pre-line }

.stances { padding: 0; list-style: none }
.stances > li {
  display: grid; grid-template-columns: auto minmax(0, 2fr) minmax(0, 3fr); gap: .25rem .75rem;
  padding-block: .85rem; border-block-start: 1px solid var(--border);
}
.who { display: grid; align-content: start; justify-items: start; gap: .15rem; overflow-wrap: anywhere }
.terms { display: grid; align-content: start; gap: .2rem; font-variant-numeric: tabular-nums }
.terms p { display: flex; flex-wrap: wrap; align-items: baseline; justify-content: space-between; gap: 0 .75rem }
.terms small, .terms q, .expired { color: var(--muted-foreground) }
.terms p + p > span::before { content: "or "; color: var(--muted-foreground) }
.terms .source { flex-basis: 100% }
.terms.lines p + p > span::before { content: none }
.terms q { font-style: italic; overflow-wrap: anywhere }
.expired > span { text-decoration: line-through }

.who .muted { font-weight: normal }
.mark { display: inline-flex; align-items: center; gap: .25rem; font-size: .875rem }
.terms .met { color: var(--yes); font-weight: 600 }

/* An offer and its verdict */
.carried { --tone: var(--yes) }
.short { --tone: var(--not-yet) }
.offer-tab::before {
  content: ""; display: inline-block; width: .55rem; height: .55rem; margin-inline-end: .45rem;
  border-radius: 50%; background: var(--tone, var(--border));
}
.verdict {
  --edge: var(--tone, var(--muted-foreground));
  display: flex; flex-wrap: wrap; align-items: center; justify-content: space-between; gap: 1rem;
  padding: 1.1rem 1.35rem; border-radius: var(--radius); border-inline-start: 5px solid var(--edge);
  background: color-mix(in oklab, var(--edge) 9%, var(--background));
}
.with-aside:not(header + *) { margin-block-start: 1.75rem }
.verdict > :first-child { display: grid; gap: .4rem }
.verdict > .row:empty { display: none }
.verdict button:not(.primary, .ghost) { background: var(--card) }
.verdict h2 { font-size: 1.5rem; color: var(--edge) }
.tally { display: flex; flex-wrap: wrap; align-items: center; gap: .25rem .75rem }
.pips { display: flex; flex-wrap: wrap; gap: .3rem }
.pips i { position: relative; width: 1rem; height: 1rem; border: 2px solid var(--edge); border-radius: 50% }
.pips .filled { background: var(--edge); print-color-adjust: exact }
.pips .last-needed:not(:last-child) { margin-inline-end: .45rem }
.pips .last-needed:not(:last-child)::after {
  content: ""; position: absolute; inset-block: -5px; inset-inline-end: -.55rem;
  border-inline-end: 1.5px solid var(--foreground);
}
@media screen { .installments { max-height: 24rem } }
@media print { button, .account, .case-notice { display: none } }

.authority ul { display: grid; gap: .4rem; padding: 0; list-style: none }
.authority li { display: flex; justify-content: space-between; gap: 1rem; font-variant-numeric: tabular-nums }
.authority p { font-size: .85rem }

/* A proposal */
.proposal { --edge: var(--tone); border-inline-start: 5px solid var(--edge); overflow-wrap: anywhere }
.votes { display: grid; gap: .25rem; margin: 0; padding: 0; list-style: none }
.votes li { display: grid; grid-template-columns: minmax(0, min(35%, 16rem)) minmax(0, 1fr); gap: .75rem }

/* Forms with rows */
.term-fields { display: grid; grid-template-columns: 1fr 1fr auto auto; gap: .25rem .5rem; align-items: start }
.term-fields > button { margin-block-start: 1.6rem }
.term-fields > small { grid-column: 1 / -1 }
.line-fields { display: grid; grid-template-columns: minmax(0, 3fr) minmax(0, 1.6fr) minmax(0, 2fr) auto; gap: .5rem; align-items: start }
.line-fields > button { margin-block-start: 1.6rem }
@media (max-width: 36rem) {
  .case-header nav { gap: 1.25rem }
  .case-header nav svg { display: none }
  .line-fields { grid-template-columns: minmax(0, 1fr) minmax(0, 1fr) auto }
  .line-fields > :first-child { grid-column: 1 / -1 }
  .stances > li { grid-template-columns: auto minmax(0, 1fr) }
  .terms { grid-column: 2 }
  .term-fields { grid-template-columns: repeat(4, minmax(0, 1fr)); align-items: center }
  .term-fields > div { grid-column: span 2; align-self: start }
  .term-fields > button { margin-block-start: .25rem; justify-self: end }
  .term-fields > button:first-of-type { grid-column: 3; justify-self: start }
  .term-fields > small { grid-area: 2 / 1 / 3 / 3 }
}
.pairs { display: grid; grid-template-columns: 1fr 1fr; gap: 1rem; align-items: start }
.offer-editor { display: grid; gap: 2rem; align-items: start; grid-template-columns: 26rem minmax(0, 1fr) }
@media (max-width: 58rem) {
  .offer-editor { grid-template-columns: minmax(0, 1fr) }
}
.schedule-fields { display: grid; gap: .5rem }
.schedule-fields > div { display: grid; grid-template-columns: minmax(0, 1fr) 10rem 2.25rem; gap: .5rem; align-items: start }
.schedule-fields span { font-size: .875rem; font-weight: 500 }
.schedule-fields input { width: 100% }
.offer-total { display: grid }
.add-row { justify-self: start; align-self: start }

/* The history */
.history { padding: 0; list-style: none }
.history li { display: flex; flex-wrap: wrap; gap: .1rem 1.5rem; padding-block: .7rem; border-block-end: 1px solid var(--border) }
.history time { width: 11rem; font-variant-numeric: tabular-nums }
.history a { width: 14rem }
.history li > div { flex: 1 1 20rem }
.history blockquote { margin: .35rem 0 0; color: inherit; white-space: pre-line }

/* Signing in */
.welcome { display: grid; align-items: center; min-height: 100dvh; grid-template-columns: 1.15fr 1fr }
.welcome > section {
  display: grid; align-content: center; gap: 1.75rem; height: 100%;
  padding: clamp(1.5rem, 6vw, 6rem); background: var(--ink); color: #f4f1ea;
}
.welcome h1 { font-size: clamp(1.6rem, 3.2vw, 2.75rem); line-height: 1.15; color: inherit }
.welcome ol { display: grid; gap: .75rem; padding-inline-start: 1.25rem; font-size: 1.05rem; color: #d3dbe6 }
.wordmark { display: flex; align-items: center; gap: .6rem; font: 1.2rem var(--font-heading); color: #e6c987 }
@media (max-width: 50rem) {
  .welcome { grid-template-columns: 1fr; align-content: start; gap: 1.5rem }
}
.sign-in { width: 100%; max-width: 24rem; margin-inline: auto }
.signed-out { visibility: hidden }
.sign-in-again { width: 26rem; border: 0; background: none; box-shadow: none }
.sign-in-again[open] { display: grid; gap: 1rem }
.sign-in-again > .row { order: -1 }
.sign-in-again::backdrop { background: var(--background) }
fieldset[name=code] { display: contents }
