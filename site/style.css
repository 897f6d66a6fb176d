@import "stet/look";

/* Ripe wheat, on warm grays. */
@palette { color: #a86a0b; gray: warm }

:root {
  --font-size: 15px;
  --font-heading: "Iowan Old Style", Charter, Georgia, serif;
  --stubble: color-mix(in oklab, #d9a93a 45%, var(--background));
  --board: #21382c;
  --chalk: #f6f1e2;
  --gold: #f3c65f;
}

.own-name { max-width: min(12rem, 15vw); overflow: hidden; text-overflow: ellipsis; white-space: nowrap }

.sign-in { width: 100%; max-width: 24rem; margin-inline: auto }
.signed-out { visibility: hidden }
.sign-in-again { width: 26rem; border: 0; background: none; box-shadow: none }
.sign-in-again[open] { display: grid; gap: 1rem }
.sign-in-again > .row { order: -1 }
.sign-in-again::backdrop { background: var(--background) }
fieldset[name=code] { display: contents }
.password-form { max-width: 28rem }
.unit { color: var(--muted-foreground); font-weight: 400; white-space: nowrap }
.row-buttons { --gap: .25rem; flex-wrap: nowrap; justify-content: end }

/* A short list of labels, each with a number at the end of its line. */
.figures { display: grid; gap: .4rem; margin: 0 }
.figures > div { display: flex; justify-content: space-between; align-items: baseline; gap: 1rem }
.figures dt { color: var(--muted-foreground); font-weight: 400 }
.figures dd { margin: 0; font-weight: 600; font-variant-numeric: tabular-nums; white-space: nowrap }
.preview { padding: .75rem 1rem; border-radius: var(--radius); background: var(--muted) }
.preview:empty { display: none }

/* The price is posted on a green board, as it would be at the elevator. */
.board {
  --foreground: var(--chalk);
  --muted-foreground: #c3cfc0;
  --success: #9be3a8;
  --destructive: #ffb3a3;
  padding: 1.25rem 1.5rem;
  border-radius: calc(var(--radius) * 1.5);
  background: var(--board);
  color: var(--chalk);
}
.board > div { padding-top: 0; border: 0 }
.board .headline dd:first-of-type { color: var(--gold) }

.alert { max-width: none }
.notice { display: flex; flex-wrap: wrap; align-items: start; gap: .5rem 1rem }
.notice > div { flex: 1 1 16rem; min-width: 0 }
.notice p { margin: 0; font-weight: 600 }
.notice ul { margin-block: .25rem 0 }
.newcomer, .newcomer > .row { flex-wrap: wrap }
.newcomer > div { flex: 1 1 20rem }
.newcomer > .row { flex: 0 1 auto }

/* A card with a few words, and a button that sits beside them if there's room. */
.action-card { display: flex; flex-wrap: wrap; align-items: center; gap: 1rem 2rem }
.action-card > .stack { --gap: .25rem; flex: 1 1 20rem }

.outcomes > li { flex-wrap: wrap }
.outcomes > li > div { flex: 1 1 14rem }
section > h3 { margin-top: 1.5rem }

/* ## Wrapping */

/* A name or an address may differ from another only at its end, so it wraps, and is never cut. */
.whole, dialog, select { white-space: normal; overflow-wrap: anywhere }
select { height: auto; max-width: 100%; padding-block: .3rem; text-align: start }
.row:has(> select) { max-width: 100% }
td > .whole { display: block; min-width: 4rem }
@media (min-width: 48.01rem) { td > .whole { padding-block: .25rem } }

/* These wrap only between words. */
.outcomes small, .long-headings :is(th, th span) { white-space: normal }

/* ## Tables */

/* Each column takes just the room that it needs, which leaves the rest for names and addresses. */
main table { min-width: 0 !important; table-layout: auto }

/* A heading's button grows with its words, if they wrap. */
main th button { height: auto; padding-block: .25rem; text-align: inherit }

/* On a tablet, there's no room for the usual gaps. */
@media (min-width: 48.01rem) and (max-width: 64rem) {
  .many-columns :is(th, td):not(:first-child) { padding-inline: .4rem }
  .many-columns th span { white-space: normal }
  .many-columns .row-buttons { flex-wrap: wrap }
}

.last-day { display: flex; flex-wrap: wrap; align-items: baseline; gap: 0 .5rem }

/* On the sheet, a depot's name is whole, and lines up with its farmers. The arrow that folds them
   always shows after it. */
.table-group button {
  inset-inline-start: 0;
  height: auto;
  max-width: 100%;
  margin-inline-start: 0;
  padding-block: .3rem;
  padding-inline-start: 0;
  text-align: start;
  white-space: normal;
  overflow-wrap: anywhere;
}
.table-group button > span + span { flex: none }
.table-group .table-icon { order: 1; opacity: 1 }

/* ## Phones and paper */

@media (max-width: 40rem) {
  .stats dd:first-of-type { font-size: 1.35rem }
  .board { grid-template-columns: 1fr 1fr; gap: 1rem; padding: 1rem }
  .board .headline { grid-column: 1 / -1 }
  .board .headline dd:first-of-type { font-size: 2.5rem }
}

@media print {
  .board { --board: none; --chalk: black; --gold: black; --muted-foreground: black; --success: black; --destructive: black }
}
