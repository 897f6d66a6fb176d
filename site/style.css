@import "stet/look";

/* Ripe wheat, on warm grays. */
@palette { color: #a86a0b; gray: warm }

:root {
  --font-size: 15px;
  --font-heading: "Iowan Old Style", Charter, Georgia, serif;
  --stubble: color-mix(in oklab, #d9a93a 45%, var(--background));
  --board: #21382c;
  --chalk: #f6f1e2;
  --gold: #f3c65f;
}

/* A name or an address may differ from another only at its end, so it wraps, and is never cut. */
.whole, dialog, select, #history th:nth-child(4) span, #sales .table-group button { white-space: normal; overflow-wrap: anywhere }
select, #sales .table-group button { height: auto; max-width: 100%; padding-block: .3rem; text-align: start }
td > .whole { display: block; min-width: 4rem }
@media (min-width: 48.01rem) { td > .whole { padding-block: .25rem } }
.row:has(> select) { max-width: 100% }

.own-name { max-width: min(12rem, 15vw); overflow: hidden; text-overflow: ellipsis; white-space: nowrap }

.sign-in { width: 100%; max-width: 24rem; margin-inline: auto }
.signed-out { visibility: hidden }
.sign-in-again { width: 26rem; border: 0; background: none; box-shadow: none }
.sign-in-again[open] { display: grid; gap: 1rem }
.sign-in-again > .row { order: -1 }
.sign-in-again::backdrop { background: var(--background) }
fieldset[name=code] { display: contents }
.password-form { max-width: 28rem }
.unit { color: var(--muted-foreground); font-weight: 400; white-space: nowrap }
.row-buttons { --gap: .25rem; flex-wrap: nowrap; justify-content: end }

/* A short list of labels, each with a number at the end of its line. */
.figures { display: grid; gap: .4rem; margin: 0 }
.figures > div { display: flex; justify-content: space-between; align-items: baseline; gap: 1rem }
.figures dt { color: var(--muted-foreground); font-weight: 400 }
.figures dd { margin: 0; font-weight: 600; font-variant-numeric: tabular-nums; white-space: nowrap }
.preview { padding: .75rem 1rem; border-radius: var(--radius); background: var(--muted) }
.preview:empty { display: none }

/* The price is posted on a green board, as it would be at the elevator. */
.board {
  --foreground: var(--chalk);
  --muted-foreground: #c3cfc0;
  --success: #9be3a8;
  --destructive: #ffb3a3;
  padding: 1.25rem 1.5rem;
  border-radius: calc(var(--radius) * 1.5);
  background: var(--board);
  color: var(--chalk);
}
.board > div { padding-top: 0; border: 0 }
.board .headline dd:first-of-type { color: var(--gold) }

.alert { max-width: none }
.notice { display: flex; flex-wrap: wrap; align-items: start; gap: .5rem 1rem }
.notice > div { flex: 1 1 16rem; min-width: 0; overflow-wrap: anywhere }
.notice p { margin: 0; font-weight: 600 }
.notice ul { margin-block: .25rem 0 }
.newcomer, .newcomer > .row { flex-wrap: wrap }
.newcomer > div { flex: 1 1 20rem }
.newcomer > .row { flex: 0 1 auto }
.desk { display: flex; flex-wrap: wrap; align-items: center; gap: 1rem 2rem }
.desk > .stack { --gap: .25rem; flex: 1 1 20rem }
.outcomes small { white-space: normal }
.outcomes > li { flex-wrap: wrap }
.outcomes > li > div { flex: 1 1 14rem }
section > h3 { margin-top: 1.5rem }

/* Each column takes just the room that it needs, which leaves the rest for names and addresses. */
main table { min-width: 0 !important; table-layout: auto }

/* These have long headings, which wrap. One of the history's is a depot's name. */
:is(#depot-prices, #depots, #history) th button { height: auto; padding-block: .25rem; text-align: inherit }
:is(#depot-prices, #depots, #history) th span, #open-orders :is(th, th span) { white-space: normal }

/* On a tablet these have too many columns for the usual gaps. */
@media (min-width: 48.01rem) and (max-width: 64rem) {
  :is(#open-orders, #trades) :is(th, td):not(:first-child) { padding-inline: .4rem }
  #open-orders .row-buttons { flex-wrap: wrap }
  #trades th span { white-space: normal }
  #trades th button { height: auto; padding-block: .25rem; text-align: inherit }
}
.last-day { display: flex; flex-wrap: wrap; align-items: baseline; gap: 0 .5rem }

/* A depot's name lines up with its farmers, and the arrow that folds them always shows after it. */
#sales .table-group button { inset-inline-start: 0; margin-inline-start: 0; padding-inline-start: 0 }
#sales .table-group button > span + span { flex: none }
#sales .table-group .table-icon { order: 1; opacity: 1 }

@media (max-width: 40rem) {
  .stats dd:first-of-type { font-size: 1.35rem }
  .board { grid-template-columns: 1fr 1fr; gap: 1rem; padding: 1rem }
  .board .headline { grid-column: 1 / -1 }
  .board .headline dd:first-of-type { font-size: 2.5rem }
}

@media print {
  .board { --board: none; --chalk: black; --gold: black; --muted-foreground: black; --success: black; --destructive: black }
}
